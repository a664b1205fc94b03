// Moves the show's time on, unless the singer has to wait for the output.
import ./monitor
import ./output { Watch }
import ./recital
import ./rules/lungs { tick_ms }
import ./rules/show { Speaker }
import ./theater

// A hidden tab gets no frames, so a long gap between two counts as a short one.
const longest_frame_ms = 100.0

// These are all the cases in which the show's time stands still. So waiting never gives air, which
// could let a joke end without a gasp, or give a take air that its rehearsal never had.
fn is_singer_waiting(is_sound_catching_up: Bool) -> Bool {
  // After an interruption, the sound would stay behind the face, and B would come a burst too late.
  if recital.show.lungs.is_bursting() { return is_sound_catching_up }

  // A breath that's due starts as soon as the output lets it.
  if theater.is_breath_due { return true }

  match theater.driver {
    :player | :joke_to_come => false
    :joke(laugh) => not laugh.is_done() and not output.can_take_burst()
    // A take's pause would go unheard if it ran out while the burst before it was stuck.
    :kept_take(_) => not output.can_take_burst() or recital.show.has_unheard()
  }
}

fn tick(is_sound_catching_up: Bool) {
  theater.resume_take()
  if not is_singer_waiting(is_sound_catching_up) { recital.tick() }
  monitor.tick()
  theater.tick()
}

task keep_time {
  run while not recital.show.is_at_rest()
    or not theater.cues.is_empty()
    or theater.is_driver_in_charge

  var ticked_to = await Window.next_frame()
  var watch = Watch { clock: Speaker.clock() }
  loop {
    now = await Window.next_frame()
    ticked_to = max(ticked_to, now - longest_frame_ms)

    // An output that's standing still would never catch up.
    is_sound_catching_up = watch.has_moved(Speaker.clock()) and output.is_lagging()
    while ticked_to + tick_ms <= now {
      ticked_to += tick_ms
      tick(is_sound_catching_up)
    }
  }
}
