// The pitch and the hold, for anyone who'd rather not point.
import ../hands
import ../rules/lungs { Lips, lips_for }

const arrow_step = 10

// The arrow keys move the strings the same way that the pointer does.
pub fn key_down(event: KeyEvent) {
  if event.in_text_field or event.ctrl or event.alt or event.meta { return }
  match event.key {
    "ArrowUp" => hands.set_pitch(hands.strings.pitch + arrow_step)
    "ArrowDown" => hands.set_pitch(hands.strings.pitch - arrow_step)
    "ArrowRight" => hands.set_hold(hands.strings.hold + arrow_step)
    "ArrowLeft" => hands.set_hold(hands.strings.hold - arrow_step)
    else => return
  }

  event.prevent_default()
}

// A control that has its own use for the arrow keys keeps them with this.
pub fn keep_arrows(event: KeyEvent) {
  if event.key.starts_with("Arrow") { event.stop_propagation() }
}

table describe(lips: Lips) -> Str {
  :open     => "letting it out"
  :clenched => "trying not to"
  :sealed   => "lips sealed"
}

pub view Sliders() {
  live pitch: Int = hands.strings.pitch
  live hold: Int = hands.strings.hold

  <section class="panel" aria-label="Strings" on.keydown={keep_arrows(event)}>
    <p class="reading"><label for="pitch">"Pitch"</label><span>"{@pitch}"</span></p>
    <input
      id="pitch"
      type="range"
      min="0"
      max="100"
      value={@pitch}
      on.input={hands.set_pitch(value)}
    />
    <p class="reading">
      <label for="hold">"Hold it in"</label><span>{describe(lips_for(hands.strings.hold))}</span>
    </p>
    <input id="hold" type="range" min="0" max="100" value={@hold} on.input={hands.set_hold(value)}/>
  </section>
}
