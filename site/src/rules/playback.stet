// A take that's being played, and how far it has got.
import ./burst { Strings }
import ./takes { Beat, Take }

pub type Playback {
  pub readonly of: Take,
  pub readonly played: Size = 0,
  // How many of the next beat's breaths have been given.
  breathed: Size = 0,
}
  claim @played <= @of.beats.size
  claim every method { @of == old @of }

pub fn Playback.new(of: Take) -> Playback {
  claim result.of == of and result.played == 0 and result.breathed == 0

  Playback { of }
}

pub fn Playback.is_done(self) -> Bool { @played == @of.beats.size }

// Whether the silence has got as far as the start of the next breath before the next beat.
pub fn Playback.is_breath_due(self, ticks_of_silence: Size) -> Bool {
  @of.beats.get(@played)?.breaths.get(@breathed) is some(start) and ticks_of_silence >= start
}

// Gives that breath, once it's due.
pub fn Playback.next_breath(edit self, ticks_of_silence: Size) -> Bool {
  claim result
    == (@played < @of.beats.size
      and old @breathed < @of.beats[@played].breaths.size
      and ticks_of_silence >= @of.beats[@played].breaths[old @breathed])

  // None is given twice, even if a key makes the pause start again.
  claim @played == old @played and @breathed == old @breathed + if result { 1 } else { 0 }

  if not @is_breath_due(ticks_of_silence) { return false }
  @breathed += 1
  true
}

// Gives the next beat, once its breaths have been given and the voice has been silent for its
// pause.
pub fn Playback.next(edit self, ticks_of_silence: Size) -> Beat? {
  claim (result is not none)
    == (old @played < @of.beats.size
      and old @breathed >= @of.beats[old @played].breaths.size
      and ticks_of_silence >= @of.beats[old @played].pause)

  // The beats come in order, and none is lost or repeated.
  claim if result is some(beat) {
    beat == @of.beats[old @played] and @played == old @played + 1 and @breathed == 0
  } else {
    @played == old @played and @breathed == old @breathed
  }

  beat = try @of.beats.get(@played)
  if @breathed < beat.breaths.size or ticks_of_silence < beat.pause { return none }
  @played += 1
  @breathed = 0
  beat
}

// In a pause, the strings stay where the last beat had them.
pub fn Playback.strings(self) -> Strings { @of.beats[max(@played - 1, 0)].strings }
