import test_tabs { BrowserTab, css, open_tab, wait }
import ../audience { hold_key }
import ../rules/show { Speaker }
import ../rules/speakers { FakeSpeaker }

with test_tabs, Speaker = FakeSpeaker {}

// The air, the pressure and the patch that's lit.
fn readings(tab: BrowserTab) -> Text {
  tab.texts(css("[aria-label=Breath] .reading span, .patch.next")).join(" ")
}

fn bar_of(tab: BrowserTab, name: Str) -> Text {
  tab.attribute(css("[aria-label={name}] div"), "style") else panic("the bar has no style")
}

test "the gauges and the map follow the breath, down and back again" {
  tab = open_tab("/")
  expect readings(tab) == "100 0 Belly laugh"

  // Held in, a belly laugh costs 4 and a giggle 2, and each adds 13 to the pressure.
  tab.type(css("#hold"), "100")
  hold_key(tab, "a", 450ms)
  expect readings(tab) == "92 39 Giggle" and tab.is_visible("Air: 92")
  expect bar_of(tab, "Air").contains("width: 92%")
  expect bar_of(tab, "Pressure").contains("width: 39%")
  expect tab.attribute(css(".marker"), "cx") == "277"
  expect tab.attribute(css(".marker"), "cy") == "123"
  expect tab.bounding_box(css(".marker")).overlaps(tab.bounding_box(css(".patch.giggle")))

  wait(2s)
  expect readings(tab) == "100 0 Belly laugh"
}
