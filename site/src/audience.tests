// What the page tests do and look at.
import test_tabs { BrowserTab, css, wait }
import ./rules/burst { Burst }
import ./rules/show { Speaker }

pub fn caption_of(tab: BrowserTab) -> Text { tab.texts(css(".syllable")).join(" ") }

pub fn air_of(tab: BrowserTab) -> Int {
  tab.texts(css(".reading span"))[0].to_int() else panic("the air is a number")
}

pub fn hold_key(tab: BrowserTab, letter: Str, time: Duration) {
  tab.key_down(letter)
  wait(time)
  tab.key_up(letter)
}

pub fn played() -> List<Burst> { Speaker.play.calls.map(call => call.args.burst) }

// This takes short steps, since the clock that a fake reads can fall behind during a long wait.
pub fn wait_for_bursts(tab: BrowserTab, count: Int) {
  for _ in 0..200 {
    if tab.is_visible(count.with_noun("burst", "bursts")) { return }
    wait(50ms)
  }

  panic("there were never {count} bursts")
}

// What each take's button shows.
pub fn takes_of(tab: BrowserTab) -> List<Text> { tab.texts(css(".cue")) }

// An attribute of a shape, as a number.
pub fn measure(tab: BrowserTab, shape: Str, name: Str) -> F64 {
  tab.attribute(shape, name)?.to_float() else panic("the shape has no such number")
}

// Windows from a small phone's, either way up, to a monitor's. They include the tightest size for
// each layout.
pub fn window_sizes() -> List<(Int, Int)> {
  var sizes: List<(Int, Int)> = [(320, 480), (320, 568), (390, 760), (1240, 680), (1280, 800)]
  for width in [568, 860, 861, 1101, 1366, 1920] {
    for height in [320, 412, 520, 521, 601, 620, 1080] { sizes.push((width, height)) }
  }

  sizes
}
