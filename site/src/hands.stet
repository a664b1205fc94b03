// What the puppeteer is doing with the strings.
import ./rules/burst { Singer }
import ./rules/crossbar { Crossbar }

var bar = Crossbar()

pub live strings = @bar.strings()

// The pitch rises toward the top of the element, and the hold tightens toward its right.
pub fn point(event: PointerEvent) {
  pitch = 100 - percent(event.y / event.height)
  hold = percent(event.x / event.width)
  if event.touch {
    @bar.set_pitch(pitch)
    @bar.set_hold(hold)
  } else {
    @bar.hover(pitch, hold)
  }
}

// A drag can go past the element's edges.
fn percent(share: F64) -> Int { (100.0 * share).round().to_int_clamped(0, 100) }

pub fn let_go() { @bar.let_go() }

pub fn choose(singer: Singer) { @bar.choose(singer) }
pub fn set_pitch(pitch: Int) { @bar.set_pitch(pitch.clamp(0, 100)) }
pub fn set_hold(hold: Int) { @bar.set_hold(hold.clamp(0, 100)) }
