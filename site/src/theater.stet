// Takes the cues, and has the singer perform them.
import ./hands
import ./output
import ./recital
import ./rules/burst { Syllable }
import ./rules/cues { Cues, Grip }
import ./rules/jokes { Joke }
import ./rules/playback { Playback }
import ./rules/show { Show, Speaker }
import ./rules/takes { Take }

pub var cues = Cues()
var last_syllable = Syllable.ha

// A take is under way until its last burst has ended.
var playback: Playback? = none
pub live playing_id: Text? = @playback?.of.id
tested claim @playback is none or not @cues.is_amused()

// Whether the latest burst came from a take, which may since have been stopped.
var was_take = false

// A take has the strings through its bursts and its pauses, but not while a key has the voice.
pub live strings_on_stage = if recital.show.burst_on_stage() is some(burst) {
  if @was_take { burst.strings } else { hands.strings }
} else {
  @playback?.strings() else hands.strings
}

// A joke drives the laugh until its last burst has ended.
pub live is_joke_driving =
  @cues.is_amused() or (@cues.was_joke and recital.show.lungs.is_bursting())

pub live has_cues = not @cues.is_empty() or @playback is not none

// Whether a breath would start now, but for the output.
pub live is_breath_due = recital.show.lungs.is_idle()
  and (@cues.wants_breath or @playback?.is_breath_due(recital.show.ticks_of_silence()) == true)

pub fn tap(syllable: Syllable) {
  Speaker.switch_on()
  @cues.tap(syllable)
  laugh_if_cued()
}

pub fn press(grip: Grip, syllable: Syllable) {
  Speaker.switch_on()
  @cues.press(grip, syllable)
  laugh_if_cued()
}

// Pressing the stage is like pressing the latest key again, so one hand can play.
pub fn tickle(grip: Grip) { press(grip, copy @last_syllable) }

pub fn release(grip: Grip) {
  // A touch screen only allows sound once a finger has lifted.
  if grip is :pointer(_) { Speaker.switch_on() }
  @cues.release(grip)
}

pub fn release_all() { @cues.release_all() }

pub fn breathe() {
  @cues.ask_for_breath(recital.show.lungs)
  laugh_if_cued()
}

pub fn amuse(joke: Joke) { @cues.amuse(joke.laugh(), is_long: joke.is_long()) }

pub fn hush() {
  @cues.amuse([])
  @playback = none
}

pub fn play(kept: Take) {
  Speaker.switch_on()
  hush()
  @playback = Playback(kept)
  laugh_if_cued()
}

pub fn start_over() {
  recital.start_over()
  @cues = Cues()
  @playback = none
}

// A take is timed to the tick. So if the output has stopped holding it up, its next burst or breath
// has to start before any more time passes.
pub fn resume_take() {
  if @playback is not none { laugh_if_cued() }
}

pub fn tick() {
  @cues.tick()
  laugh_if_cued()
}

fn laugh_if_cued() {
  // A take only gets the voice when no key wants it.
  claim before Playback.next(_, _) { last Cues.next returned none }
  claim before Playback.next_breath(_, _) { last Cues.next returned none }

  // Its pauses go by the show's own silence, and each beat that it gives up is performed as it is.
  claim before Playback.next(_, silence) { last Show.ticks_of_silence returned silence }
  claim before Playback.next_breath(_, silence) { last Show.ticks_of_silence returned silence }
  claim after Playback.next(_, _) returned given {
    if given is some(beat) { recital.laugh(beat.syllable, beat.strings, beat.seed) called }
  }

  // Each breath uses up a press, or one of a take's own.
  claim recital.breathe.calls.size <= 1
  claim before recital.breathe() {
    Cues.next_breath returned true or Playback.next_breath returned true
  }

  // No breath starts until the speaker has said that it has nothing left to play.
  claim before recital.breathe() { last Speaker.time_left returned left and left == 0.0 }

  if not recital.show.lungs.is_idle() { return }
  if @playback is some(current) and current.is_done() { @playback = none }
  is_output_done = output.has_played_everything()
  if @cues.wants_breath {
    // A joke or a take would have the singer stand still as soon as the breath had started.
    is_held_up = (@playback is not none or @cues.is_amused()) and not output.can_take_burst()
    if is_held_up or not is_output_done { return }
    if @cues.next_breath(recital.show.lungs.air) {
      recital.breathe()
      return
    }
  }

  if not output.can_take_burst() { return }
  if @cues.next() is some(syllable) {
    @last_syllable = syllable
    @was_take = false
    recital.laugh(syllable, hands.strings)
    if recital.show.burst_on_stage()?.kind == :gasp { @cues.note_gasp() }
  } else if edit @playback is some(current) {
    silence = recital.show.ticks_of_silence()
    if is_output_done and current.next_breath(silence) {
      recital.breathe()
      return
    }

    beat = current.next(silence) else return
    @last_syllable = beat.syllable
    @was_take = true
    recital.laugh(beat.syllable, beat.strings, seed: beat.seed)
  }
}
