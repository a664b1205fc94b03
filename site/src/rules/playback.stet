// A take that's being played, and how far it has got.
import ./burst { Strings }
import ./takes { Beat, Take }

pub type Playback { pub readonly of: Take, pub readonly played: Size = 0 }
  claim @played <= @of.beats.size
  claim every method { @of == old @of }

pub fn Playback.new(of: Take) -> Playback {
  claim result.of == of and result.played == 0

  Playback { of }
}

pub fn Playback.is_done(self) -> Bool { @played == @of.beats.size }

// Gives the next beat, once the voice has been silent for its pause.
pub fn Playback.next(edit self, ticks_of_silence: Size) -> Beat? {
  claim (result is not none)
    == (old @played < @of.beats.size and ticks_of_silence >= @of.beats[old @played].pause)

  // The beats come in order, and none is lost or repeated.
  claim if result is some(beat) {
    beat == @of.beats[old @played] and @played == old @played + 1
  } else {
    @played == old @played
  }

  beat = try @of.beats.get(@played)
  if ticks_of_silence < beat.pause { return none }
  @played += 1
  beat
}

// In a pause, the strings stay where the last beat had them.
pub fn Playback.strings(self) -> Strings { @of.beats[max(@played - 1, 0)].strings }
