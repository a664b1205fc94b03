// Takes the cues, and has the singer perform them.
import ./hands
import ./output
import ./recital
import ./rules/burst { Strings, Syllable }
import ./rules/cues { Cues, Grip }
import ./rules/driver { Driver, Source }
import ./rules/joke_laugh { JokeLaugh }
import ./rules/jokes { Joke }
import ./rules/playback { Playback }
import ./rules/show { Show, Speaker }
import ./rules/takes { Take }

pub var cues = Cues()
pub var driver = Driver.player

// These are of the latest burst, whose joke or take may since have been stopped.
var last_syllable = Syllable.ha
var last_source = Source.key

live voice: Source? = if recital.show.lungs.is_bursting() { @last_source } else { none }
pub live is_driver_in_charge = @driver.is_in_charge(@voice)

// A take has the strings through its bursts and its pauses, but not while a key has the voice.
pub live strings_on_stage = if recital.show.burst_on_stage() is some(burst) {
  if @voice == :kept_take { burst.strings } else { hands.strings }
} else {
  if @driver is :kept_take(playback) { playback.strings() } else { hands.strings }
}

// Whether a breath would start now, but for the output.
pub live is_breath_due = recital.show.lungs.is_idle()
  and (@cues.wants_breath
    or (@driver is :kept_take(playback)
      and playback.is_breath_due(recital.show.ticks_of_silence())))

pub fn tap(syllable: Syllable) {
  Speaker.switch_on()
  @cues.tap(syllable)
  laugh_if_cued()
}

pub fn press(grip: Grip, syllable: Syllable) {
  Speaker.switch_on()
  @cues.press(grip, syllable)
  laugh_if_cued()
}

// Pressing the stage is like pressing the latest key again, so one hand can play.
pub fn tickle(grip: Grip) { press(grip, copy @last_syllable) }

pub fn release(grip: Grip) {
  // A touch screen only allows sound once a finger has lifted.
  if grip is :pointer(_) { Speaker.switch_on() }
  @cues.release(grip)
}

pub fn release_all() { @cues.release_all() }

pub fn breathe() {
  @cues.ask_for_breath(recital.show.lungs)
  laugh_if_cued()
}

// Each of these four replaces any joke or take that's under way.
pub fn begin_joke() { @driver = :joke_to_come }

pub fn laugh_at(joke: Joke) { @driver = :joke(JokeLaugh(joke.laugh(), joke.is_long())) }

pub fn play(kept: Take) {
  Speaker.switch_on()
  @driver = :kept_take(Playback(kept))
  laugh_if_cued()
}

pub fn shush() { @driver = :player }

pub fn start_over() {
  recital.start_over()
  @cues = Cues()
  shush()
}

// A joke is over once the singer is seen to stop, after its last burst and any keys' that follow
// on.
task end_joke {
  run while @driver is :joke(joke_laugh) and joke_laugh.is_done() and @voice is none

  @driver = :player
}

// A take is timed to the tick. So if the output has stopped holding it up, its next burst or breath
// has to start before any more time passes.
pub fn resume_take() {
  if @driver is :kept_take(_) { laugh_if_cued() }
}

pub fn tick() {
  @cues.tick()
  laugh_if_cued()
}

fn laugh_if_cued() {
  // A joke or a take only gets the voice when no key wants it.
  claim before JokeLaugh.next(_) { last Cues.next returned none }
  claim before Playback.next(_, _) { last Cues.next returned none }
  claim before Playback.next_breath(_, _) { last Cues.next returned none }

  // Its pauses go by the show's own silence, and each beat that it gives up is performed as it is.
  claim before Playback.next(_, silence) { last Show.ticks_of_silence returned silence }
  claim before Playback.next_breath(_, silence) { last Show.ticks_of_silence returned silence }
  claim after Playback.next(_, _) returned given {
    if given is some(beat) { recital.laugh(beat.syllable, beat.strings, beat.seed) called }
  }

  // Each breath uses up a press, or one of a take's own.
  claim recital.breathe.calls.size <= 1
  claim before recital.breathe() {
    Cues.next_breath returned true or Playback.next_breath returned true
  }

  // No breath starts until the speaker has said that it has nothing left to play.
  claim before recital.breathe() { last Speaker.time_left returned left and left == 0.0 }

  if not recital.show.lungs.is_idle() { return }
  if @driver is :kept_take(playback) and playback.is_done() { @driver = :player }
  is_output_done = output.has_played_everything()
  if @cues.wants_breath {
    // A joke or a take would have the singer stand still as soon as the breath had started.
    is_held_up = @is_driver_in_charge and not output.can_take_burst()
    if is_held_up or not is_output_done { return }
    if @cues.next_breath(recital.show.lungs.air, @driver) {
      recital.breathe()
      return
    }
  }

  if not output.can_take_burst() { return }
  if @cues.next() is some(syllable) {
    laugh(:key, syllable, hands.strings)
  } else if edit @driver is :joke(joke_laugh) {
    syllable = joke_laugh.next() else return
    laugh(:joke, syllable, hands.strings)
  } else if edit @driver is :kept_take(playback) {
    silence = recital.show.ticks_of_silence()
    if is_output_done and playback.next_breath(silence) {
      recital.breathe()
      return
    }

    beat = playback.next(silence) else return
    laugh(:kept_take, beat.syllable, beat.strings, seed: beat.seed)
  }
}

fn laugh(source: Source, syllable: Syllable, strings: Strings, seed: Size? = none) {
  @last_source = source
  @last_syllable = syllable
  recital.laugh(syllable, strings, seed: seed)
  if recital.show.burst_on_stage()?.kind == :gasp and edit @driver is :joke(joke_laugh) {
    joke_laugh.note_gasp()
  }
}
