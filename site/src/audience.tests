// What the page tests do and look at.
import test_tabs { BrowserTab, css, wait }

pub fn caption_of(tab: BrowserTab) -> Text { tab.texts(css(".syllable")).join(" ") }

pub fn hold_key(tab: BrowserTab, letter: Str, time: Duration) {
  tab.key_down(letter)
  wait(time)
  tab.key_up(letter)
}

// An attribute of a shape, as a number.
pub fn measure(tab: BrowserTab, shape: Str, name: Str) -> F64 {
  tab.attribute(shape, name)?.to_float() else panic("the shape has no such number")
}
