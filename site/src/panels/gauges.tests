import test_tabs { BrowserTab, css, open_tab, wait }
import ../audience { hold_key, measure }
import ../rules/show { Speaker }
import ../rules/speakers { FakeSpeaker }

with test_tabs, Speaker = FakeSpeaker {}

// The air, the pressure and the patch that's lit.
fn readings(tab: BrowserTab) -> Text {
  tab.texts(css("[aria-label=Breath] .reading span, .patch.next")).join(" ")
}

fn bar_of(tab: BrowserTab, name: Str) -> Text {
  tab.attribute(css("[aria-label={name}] div"), "style") else panic("the bar has no style")
}

test "the gauges and the map follow the breath, down and back again" {
  set_time_limit(120s)
  tab = open_tab("/")
  expect readings(tab) == "100 0 Belly laugh"

  // Held in, a belly laugh costs 4 and a giggle 2, and each adds 13 to the pressure.
  tab.type(css("#hold"), "100")
  hold_key(tab, "a", 450ms)
  expect readings(tab) == "92 39 Giggle" and tab.is_visible("Air: 92")
  expect bar_of(tab, "Air").contains("width: 92%")
  expect bar_of(tab, "Pressure").contains("width: 39%")
  expect tab.attribute(css(".marker"), "cx") == "277"
  expect tab.attribute(css(".marker"), "cy") == "123"
  expect tab.bounding_box(css(".marker")).overlaps(tab.bounding_box(css(".patch.giggle")))

  wait(2s)
  expect readings(tab) == "100 0 Belly laugh"
}

// The map has 3 units across for each of air, and 2 up for each of pressure.
test "the map's patches are where the rules put them" {
  (kind, box) = each(
    ("gasp", [0.0, 0.0, 21.0, 202.0]),
    ("snort", [90.0, 32.0, 213.0, 60.0]),
    ("belly", [195.0, 182.0, 108.0, 20.0]),
  )

  tab = open_tab("/")
  for i, name in ["x", "y", "width", "height"] {
    expect measure(tab, css(".patch.{kind} rect"), name) == box[i]
  }
}

test "the singer's belly shrinks with the air" {
  tab = open_tab("/")
  expect measure(tab, css(".torso"), "rx") == 136.0
  hold_key(tab, "a", 1100ms)
  wait(300ms)
  expect tab.is_visible("Air: 60") and measure(tab, css(".torso"), "rx").is_near(112.8, 0.1)
}
