// Takes the cues, and has the singer perform them.
import ./hands
import ./output
import ./recital
import ./rules/burst { Strings, Syllable }
import ./rules/cues { Cues, Grip }
import ./rules/driver { Driver, Source }
import ./rules/joke_laugh { JokeLaugh }
import ./rules/jokes { Joke }
import ./rules/playback { Playback }
import ./rules/show { Show, Speaker }
import ./rules/takes { Take }
import ./rules/turns { BurstCue, next_cue }

pub var cues = Cues()
pub var driver = Driver.player

// The joke or take that gave this may since have been stopped.
var last_burst = BurstCue { source: :key, syllable: :ha, strings: Strings {} }

live voice: Source? = if recital.show.lungs.is_bursting() { @last_burst.source } else { none }
pub live is_driver_in_charge = @driver.is_in_charge(@voice)

// A take has the strings through its bursts and its pauses, but not while a key has the voice.
pub live strings_on_stage = match (@voice, @driver) {
  (some(:kept_take), _) => @last_burst.strings
  (none, :kept_take(playback)) => playback.strings()
  else => hands.strings
}

// Whether a breath would start now, but for the output.
pub live is_breath_due = recital.show.lungs.is_idle()
  and (@cues.wants_breath
    or (@driver is :kept_take(playback)
      and playback.is_breath_due(recital.show.ticks_of_silence())))

pub fn tap(syllable: Syllable) {
  Speaker.switch_on()
  @cues.tap(syllable)
  perform()
}

pub fn press(grip: Grip, syllable: Syllable) {
  Speaker.switch_on()
  @cues.press(grip, syllable)
  perform()
}

// Pressing the stage is like pressing the latest key again, so one hand can play.
pub fn tickle(grip: Grip) { press(grip, copy @last_burst.syllable) }

pub fn release(grip: Grip) {
  // A touch screen only allows sound once a finger has lifted.
  if grip is :pointer(_) { Speaker.switch_on() }
  @cues.release(grip)
}

pub fn release_all() { @cues.release_all() }

pub fn breathe() {
  @cues.ask_for_breath(recital.show.lungs)
  perform()
}

// Each of these four replaces any joke or take that's under way.
pub fn begin_joke() { @driver = :joke_to_come }

pub fn laugh_at(joke: Joke) { @driver = :joke(JokeLaugh(joke.laugh(), joke.is_long())) }

pub fn play(kept: Take) {
  Speaker.switch_on()
  @driver = :kept_take(Playback(kept))
  perform()
}

pub fn shush() { @driver = :player }

pub fn start_over() {
  recital.start_over()
  @cues = Cues()
  shush()
}

// A joke is over once the singer is seen to stop, so a key that follows straight on prolongs it.
task end_joke {
  run while @driver is :joke(joke_laugh) and joke_laugh.is_done() and @voice is none

  @driver = :player
}

// A take is timed to the tick. So if the output has stopped holding it up, its next burst or breath
// has to start before any more time passes.
pub fn resume_take() {
  if @driver is :kept_take(_) { perform() }
}

pub fn tick() {
  @cues.tick()

  // A take is over once its last burst has ended.
  if @driver is :kept_take(playback) and playback.is_done() and recital.show.lungs.is_idle() {
    @driver = :player
  }

  perform()
}

// Starts the next burst or breath, if one can start now.
fn perform() {
  // Each beat that a take gives up is performed as it is.
  claim after Playback.next(_, _) returned given {
    if given is some(beat) { recital.laugh(beat.syllable, beat.strings, beat.seed) called }
  }

  // Each breath uses up a press, or one of a take's own.
  claim recital.breathe.calls.size <= 1
  claim before recital.breathe() {
    Cues.next_breath returned true or Playback.next_breath returned true
  }

  // No breath starts until the speaker has said that it has nothing left to play.
  claim before recital.breathe() { last Speaker.time_left returned left and left == 0.0 }

  if not recital.show.lungs.is_idle() { return }
  readiness = output.readiness()
  cue = next_cue(edit @cues, edit @driver, recital.show, hands.strings, readiness) else return
  match cue {
    :breath => recital.breathe()
    :burst(burst) => laugh(burst)
  }
}

fn laugh(burst: BurstCue) {
  @last_burst = burst
  recital.laugh(burst.syllable, burst.strings, seed: burst.seed)
  if recital.show.burst_on_stage()?.kind == :gasp and edit @driver is :joke(joke_laugh) {
    joke_laugh.note_gasp()
  }
}
