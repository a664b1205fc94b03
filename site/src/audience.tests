// What the page tests do and look at.
import test_tabs { BoundingBox, BrowserTab, css, open_tab, wait }
import ./rules/speakers { played }

pub fn caption_of(tab: BrowserTab) -> Text { tab.texts(css(".syllable")).join(" ") }

pub fn air_of(tab: BrowserTab) -> Int {
  tab.texts(css(".reading span"))[0].to_int() else panic("the air is a number")
}

pub fn hold_key(tab: BrowserTab, letter: Str, time: Duration) {
  tab.key_down(letter)
  wait(time)
  tab.key_up(letter)
}

// The clock that a fake speaker reads can fall behind the page's timers during one long wait. A
// longer `step` is quicker to run, and will do where nothing depends on a shorter time.
pub fn wait_in_steps(time: Duration, step: Duration = 10ms) {
  for _ in 0..time.ms() / step.ms() { wait(step) }
}

// This takes short steps too, for the same reason.
pub fn wait_for_bursts(tab: BrowserTab, count: Int) {
  for _ in 0..200 {
    if tab.is_visible(count.with_noun("burst", "bursts")) { return }
    wait(50ms)
  }

  panic("there were never {count} bursts")
}

// Holds A until that many bursts have begun.
pub fn open_laughing(bursts: Int) -> BrowserTab {
  tab = open_tab("/")
  tab.key_down("a")
  wait_for_bursts(tab, bursts)
  tab
}

// Tells a joke that earns 50 bursts, and presses B ten times a second until they've all been sent,
// or one has followed a gasp.
pub fn breathe_through_joke(joke: Str, hold: Str) {
  tab = open_tab("/")
  tab.set_frame_rate(10)
  tab.type(css("#hold"), hold)
  tab.paste("Your own joke", joke)
  tab.press("enter")
  for _ in 0..500 {
    wait(100ms)
    sent = played()
    if sent.size == 50 or (sent.size > 1 and sent[sent.size - 2].kind == :gasp) { return }
    tab.press("b")
  }

  panic("the laugh didn't end")
}

// Take 1 is six bursts that leave 54 air, a breath straight after them, and "HEE".
pub fn open_with_a_kept_breath() -> BrowserTab {
  tab = open_laughing(6)
  tab.key_up("a")
  for letter in ["b", "s"] { tab.press(letter) }
  wait_for_bursts(tab, 7)
  tab.click("Keep laugh")
  tab.click("Start over")
  tab
}

// What each take's button shows.
pub fn takes_of(tab: BrowserTab) -> List<Text> { tab.texts(css(".cue")) }

// The stored text is written out, so that the tests notice if the page stops reading it. A beat
// that's given no `breaths` has no such field.
pub fn stored_beat(syllable: Str, pause: Int = 0, seed: Int = 0, breaths: Str? = none) -> Text {
  var fields = `"strings":{"singer":"diva","pitch":50,"hold":0}`
  fields += ",\"syllable\":\"{syllable}\",\"pause\":{pause},\"seed\":{seed}"
  if breaths is some(starts) { fields += ",\"breaths\":{starts}" }
  `{` + fields + "}"
}

// Stores these beats as take 1.
pub fn store_take(tab: BrowserTab, beats: [Text]) {
  kept = `{"id":"kept","name":"Kept","beats":[` + beats.join(",") + "]}"
  tab.store(:local, "takes", `{"places":[` + kept + ",null".repeat(8) + "]}")
}

// An attribute of a shape, as a number.
pub fn measure(tab: BrowserTab, shape: Str, name: Str) -> F64 {
  tab.attribute(shape, name)?.to_float() else panic("the shape has no such number")
}

pub fn is_in_window(box: BoundingBox, width: Int, height: Int) -> Bool {
  box.x >= 0.0
    and box.x + box.width <= F64(width)
    and box.y >= 0.0
    and box.y + box.height <= F64(height)
}

// Windows from a small phone's, either way up, to a monitor's. They include the tightest size for
// each layout.
pub fn window_sizes() -> List<(Int, Int)> {
  var sizes: List<(Int, Int)> = [(320, 480), (320, 568), (390, 760), (1240, 680), (1280, 800)]
  for width in [568, 860, 861, 1101, 1366, 1920] {
    for height in [320, 412, 520, 521, 601, 620, 1080] { sizes.push((width, height)) }
  }

  sizes
}
