// Questions about the output, which can be off, stall, or run behind the show.
import ./recital
import ./rules/lungs { tick_ms }
import ./rules/show { Speaker }
import ./rules/turns { Readiness }

// A sound that's no further than this behind the face is in step with it.
const longest_lag_ms = 40.0

// If a stalled output were sent more, the sound would fall further and further behind the face.
pub fn can_take_burst() -> Bool { Speaker.is_on() and not Speaker.is_behind() }

pub fn readiness() -> Readiness {
  // A burst that's over on the stage may still be heard.
  has_played_everything = not recital.show.has_unheard() and Speaker.time_left() == 0.0
  Readiness { can_take_burst: can_take_burst(), has_played_everything }
}

// Whether the burst on the stage will end well before its sound does.
pub fn is_lagging() -> Bool {
  ms_left = tick_ms * F64(recital.show.lungs.busy_ticks)
  ms_left > 0.0 and 1000.0 * Speaker.time_left() > ms_left + longest_lag_ms
}

// The only sign that an output is really playing is that its clock moves. Reading the clock uses
// that sign up, so tasks that read it at different paces can't share a watch.
pub data Watch { clock: F64 = 0.0 }

pub fn Watch.has_moved(edit self, clock: F64) -> Bool { replace(edit @clock, clock) < clock }
