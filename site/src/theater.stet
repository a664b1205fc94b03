// The cues that the show is given, and the clock that drives it.
import ./hands
import ./monitor
import ./output { Watch }
import ./recital
import ./rules/lungs { tick_ms }
import ./rules/burst { Syllable }
import ./rules/cues { Cues, Grip }
import ./rules/jokes { Joke }
import ./rules/playback { Playback }
import ./rules/show { Show, Speaker }
import ./rules/takes { Take }

// A hidden tab gets no frames, so a long gap between two counts as a short one.
const longest_frame_ms = 100.0

pub var cues = Cues()
var last_syllable = Syllable.ha

// A take is under way until its last burst has ended.
var playback: Playback? = none
pub live playing_id: Text? = @playback?.of.id
tested claim @playback is none or not @cues.is_amused()

// Whether the latest burst came from a take, which may since have been stopped.
var was_take = false

// A take has the strings through its bursts and its pauses, but not while a key has the voice.
pub live strings_on_stage = if recital.show.burst_on_stage() is some(burst) {
  if @was_take { burst.strings } else { hands.strings }
} else {
  @playback?.strings() else hands.strings
}

// A joke drives the laugh until its last burst has ended.
pub live is_joke_driving =
  @cues.is_amused() or (@cues.was_joke and recital.show.lungs.is_bursting())

// Whether a breath would start now, but for the output.
pub live is_breath_due = recital.show.lungs.is_idle()
  and (@cues.wants_breath or @playback?.is_breath_due(recital.show.ticks_of_silence()) == true)

pub fn tap(syllable: Syllable) {
  Speaker.switch_on()
  @cues.tap(syllable)
  laugh_if_cued()
}

pub fn press(grip: Grip, syllable: Syllable) {
  Speaker.switch_on()
  @cues.press(grip, syllable)
  laugh_if_cued()
}

// Pressing the stage is like pressing the latest key again, so one hand can play.
pub fn tickle(grip: Grip) { press(grip, copy @last_syllable) }

pub fn release(grip: Grip) {
  // A touch screen only allows sound once a finger has lifted.
  if grip is :pointer(_) { Speaker.switch_on() }
  @cues.release(grip)
}

pub fn release_all() { @cues.release_all() }

pub fn breathe() {
  @cues.ask_for_breath(recital.show.lungs)
  laugh_if_cued()
}

pub fn amuse(joke: Joke) { @cues.amuse(joke.laugh(), is_long: joke.is_long()) }

pub fn hush() {
  @cues.amuse([])
  @playback = none
}

pub fn play(kept: Take) {
  Speaker.switch_on()
  hush()
  @playback = Playback(kept)
  laugh_if_cued()
}

pub fn start_over() {
  recital.start_over()
  @cues = Cues()
  @playback = none
}

fn laugh_if_cued() {
  // A take only gets the voice when no key wants it.
  claim before Playback.next(_, _) { last Cues.next returned none }
  claim before Playback.next_breath(_, _) { last Cues.next returned none }

  // Its pauses go by the show's own silence, and each beat that it gives up is performed as it is.
  claim before Playback.next(_, silence) { last Show.ticks_of_silence returned silence }
  claim before Playback.next_breath(_, silence) { last Show.ticks_of_silence returned silence }
  claim after Playback.next(_, _) returned given {
    if given is some(beat) { recital.laugh(beat.syllable, beat.strings, beat.seed) called }
  }

  // Each breath uses up a press, or one of a take's own.
  claim recital.breathe.calls.size <= 1
  claim before recital.breathe() {
    Cues.next_breath returned true or Playback.next_breath returned true
  }

  // No breath starts until the speaker has said that it has nothing left to play.
  claim before recital.breathe() { last Speaker.time_left returned left and left == 0.0 }

  if not recital.show.lungs.is_idle() { return }
  if @playback is some(current) and current.is_done() { @playback = none }
  is_output_done = output.has_played_everything()
  if @cues.wants_breath {
    if is_held_up() or not is_output_done { return }
    if @cues.next_breath(recital.show.lungs.air) {
      recital.breathe()
      return
    }
  }

  if not output.can_take_burst() { return }
  if @cues.next() is some(syllable) {
    @last_syllable = syllable
    @was_take = false
    recital.laugh(syllable, hands.strings)
    if recital.show.burst_on_stage()?.kind == :gasp { @cues.note_gasp() }
  } else if edit @playback is some(current) {
    silence = recital.show.ticks_of_silence()
    if is_output_done and current.next_breath(silence) {
      recital.breathe()
      return
    }

    beat = current.next(silence) else return
    @last_syllable = beat.syllable
    @was_take = true
    recital.laugh(beat.syllable, beat.strings, seed: beat.seed)
  }
}

// A singer who rested while waiting for the output could finish a joke without a gasp, or a take
// with air that its rehearsal never had.
fn is_held_up() -> Bool {
  if recital.show.lungs.is_bursting() { return false }
  if @playback is none { return @cues.is_amused() and not output.can_take_burst() }

  // A take's pause would go unheard if it ran out while the burst before it was stuck.
  not output.can_take_burst() or recital.show.has_unheard()
}

fn tick(is_sound_catching_up: Bool) {
  // What the output has held up in a take mustn't start a tick late.
  if @playback is not none { laugh_if_cued() }

  // Time stands still until a breath that's due has started, so waiting for it gives no air.
  if not @is_breath_due and not is_held_up() and not is_sound_catching_up { recital.tick() }
  @cues.tick()
  monitor.tick()
  laugh_if_cued()
}

task keep_time {
  run while not recital.show.is_at_rest() or not @cues.is_empty() or @playback is not none

  var ticked_to = await Window.next_frame()
  var watch = Watch { clock: Speaker.clock() }
  loop {
    now = await Window.next_frame()
    ticked_to = max(ticked_to, now - longest_frame_ms)

    // An output that's standing still would never catch up.
    is_sound_catching_up = watch.has_moved(Speaker.clock()) and output.is_lagging()
    while ticked_to + tick_ms <= now {
      ticked_to += tick_ms
      tick(is_sound_catching_up)
    }
  }
}
