// How the puppet stands and what its face is doing, as numbers that can be blended.
import math { pi }
import ../rules/lungs { Lungs, ticks_to_snatch }
import ../rules/burst { Burst, Strings, Syllable }

// `tilt` is in degrees, `hop` is in the picture's units, and the rest run from 0 to 1.
pub data Pose {
  jaw: F64 = 0.0,
  grin: F64 = 0.0,
  cheeks: F64 = 0.0,
  squint: F64 = 0.0,
  stare: F64 = 0.0,
  worry: F64 = 0.0,
  flush: F64 = 0.0,
  pallor: F64 = 0.0,
  belly: F64 = 0.0,
  neck: F64 = 0.0,
  hands_up: F64 = 0.0,
  tilt: F64 = 0.0,
  hop: F64 = 0.0,
}

pub Pose is vector

// How far each vowel drops the jaw, and how far it spreads the lips.
table mouth_for(syllable: Syllable) -> (F64, F64) {
  :ha  => (1.0, 0.8)
  :hee => (0.5, 1.0)
  :ho  => (0.95, 0.15)
  :heh => (0.7, 0.7)
  :hoo => (0.55, 0.0)
}

pub fn pose_for(lungs: Lungs, strings: Strings, on_stage: Burst?) -> Pose {
  still = between_bursts(lungs, strings)
  if lungs.is_snatching() { return breathing_in(still, lungs) }
  burst = on_stage else return still

  // This swells from 0 to 1 and back in the course of the burst.
  effort = (pi * F64(lungs.busy_ticks) / F64(burst.kind.ticks)).sin()
  mid_burst(still, burst, effort)
}

fn between_bursts(lungs: Lungs, strings: Strings) -> Pose {
  hold = F64(strings.hold) / 100.0
  air = F64(lungs.air) / 100.0
  pressure = F64(lungs.pressure) / 100.0
  breathless = max(1.0 - 2.2 * air, 0.0)
  Pose {
    jaw: max(0.42 - 0.6 * hold, 0.0),
    grin: 0.75 - 0.7 * hold * hold,
    cheeks: 0.3 * hold * hold + 0.7 * pressure,
    stare: pressure,
    worry: max(hold, breathless),
    flush: pressure,
    pallor: breathless,
    belly: air,
    neck: F64(strings.pitch) / 100.0,
    hands_up: (3.0 * hold - 1.6).clamp(0.0, 1.0),
  }
}

// A gasp gapes and stares. This purses the lips and shuts the eyes, as the singer swells and rises.
fn breathing_in(still: Pose, lungs: Lungs) -> Pose {
  drawn = 1.0 - F64(lungs.snatch_ticks) / F64(ticks_to_snatch)
  Pose {
    ..still,
    jaw: 0.4,
    grin: 0.0,
    cheeks: max(still.cheeks, 0.6 * drawn),
    squint: 1.0,
    stare: 0.0,
    worry: 0.0,
    hands_up: 0.0,
    hop: 26.0 * drawn,
  }
}

fn mid_burst(still: Pose, burst: Burst, effort: F64) -> Pose {
  open = 1.0 - burst.closure()
  (jaw, grin) = mouth_for(burst.syllable)
  sway = (F64(burst.starts_at) / 30.0 + 1.0).sin()
  laughing = Pose {
    ..still,
    jaw: open * jaw * (0.4 + 0.6 * effort),
    grin: open * grin + (1.0 - open) * still.grin,
    cheeks: min(still.cheeks + 0.3 * (1.0 - open) * effort, 1.0),
    squint: if burst.lips == :sealed { 0.3 * effort } else { 1.0 },
    hands_up: if burst.lips == :open { 0.0 } else { still.hands_up },
    tilt: 6.0 * sway,
  }

  match burst.kind {
    :belly => Pose { ..laughing, hop: 18.0 * effort }
    :chuckle => Pose { ..laughing, jaw: 0.75 * laughing.jaw, hop: 9.0 * effort }
    :giggle => Pose { ..laughing, jaw: 0.8 * laughing.jaw, hop: 8.0 * effort, tilt: 10.0 * sway }
    :snort => Pose { ..laughing, squint: 0.0, stare: 1.0, hop: -14.0 * effort }
    :blast => Pose { ..laughing, jaw: 1.0, grin: 1.0, flush: 0.7, hop: 42.0 * effort, tilt: -14.0 }
    :wheeze => Pose { ..laughing, squint: 1.0, worry: 1.0, hop: -12.0 - 10.0 * effort, tilt: 15.0 }
    :gasp => Pose {
      ..laughing,
      jaw: 1.0,
      grin: 0.1,
      squint: 0.0,
      stare: 1.0,
      worry: 1.0,
      hop: 14.0 * effort,
    }
  }
}

// Moves toward `target` as a puppet would in that many milliseconds.
pub fn Pose.eased(self, target: Pose, ms: F64) -> Pose {
  self + (target - self) * (1.0 - (-ms / 38.0).exp())
}
