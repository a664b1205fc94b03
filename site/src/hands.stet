// What the puppeteer is doing with the strings.
import ./rules/burst { Singer, Strings }

// A mouse holds the strings only while it's over the stage. If it left them at the stage's edge,
// then reaching for a button would always change the voice.
var resting = Strings {}
var under_mouse: Strings? = none

pub live strings = @under_mouse else @resting

// The pitch rises toward the top of the element, and the hold tightens toward its right.
pub fn point(event: PointerEvent) {
  pointed = Strings {
    ..@resting,
    pitch: 100 - percent(event.y / event.height),
    hold: percent(event.x / event.width),
  }

  if event.touch { leave_at(pointed) } else { @under_mouse = pointed }
}

// A drag can go past the element's edges.
fn percent(share: F64) -> Int { (100.0 * share).round().to_int_clamped(0, 100) }

pub fn let_go() { @under_mouse = none }

pub fn choose(singer: Singer) { leave_at(Strings { ..@resting, singer }) }
pub fn set_pitch(pitch: Int) { leave_at(Strings { ..@strings, pitch: pitch.clamp(0, 100) }) }
pub fn set_hold(hold: Int) { leave_at(Strings { ..@strings, hold: hold.clamp(0, 100) }) }

fn leave_at(chosen: Strings) {
  @resting = chosen
  @under_mouse = none
}
