// A line of advice about what to try next.
import ../monitor
import ../recital
import ../rules/lungs { Kind, Lips, kind_for, lips_for }
import ../theater

table advice(next: Kind, lips: Lips, needs_shush: Bool) -> Str {
  :wheeze or :gasp   | _     | true  => "Out of air! Press Shush! to breathe."
  :wheeze or :gasp   | _     | false => "Out of air! Press B to breathe."
  :belly or :chuckle | :open | _     => "Now point to the right, and hold it in."
  _                  | :open | _     => "Phew! The pressure is leaking out."
  :snort or :blast   | _     | _     => "It's going to blow!"
  _                  | _     | _     => "Holding it in builds pressure…"
}

pub view Prompter() {
  live next_kind = kind_for(recital.show.lungs.air, recital.show.lungs.pressure)

  if monitor.is_sound_off {
    <p class="prompter" role="alert">"The browser has its sound off. Tap a key again."</p>
  } else if monitor.is_sound_stuck {
    <p class="prompter" role="alert">"The sound is stuck."</p>
  } else if recital.show.lungs.is_rested() {
    <p class="prompter">"Keys make the laugh. The pointer pulls the strings."</p>
  } else {
    <p class="prompter">
      {advice(@next_kind, lips_for(theater.strings_on_stage.hold), theater.is_driver_in_charge)}
    </p>
  }
}
