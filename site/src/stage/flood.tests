import test_tabs { css, open_tab, wait }
import ../audience { hold_key, measure }
import ../rules/show { Speaker }
import ../rules/speakers { FakeSpeaker }

with test_tabs, Speaker = FakeSpeaker {}

test "the tears rise through a fit, to the depth that's shown, and drain when it's over" {
  set_time_limit(120s)
  tab = open_tab("/")
  tab.set_frame_rate(12)
  expect tab.is_visible("Tears: 0 cm") and tab.count(css(".water.dry")) == 1

  // Five belly laughs, six chuckles, three wheezes and a gasp shed 50 + 36 + 60 + 30 mm.
  hold_key(tab, "a", 3500ms)
  expect tab.is_visible("Tears: 17 cm") and tab.count(css(".fountain")) == 2
  expect tab.attribute(css(".water"), "style") is some(style) and style.contains("484.8px")
  wait(2s)
  expect tab.is_visible("Tears: 17 cm") and tab.count(css(".fountain")) == 0
  wait(2s)
  expect tab.is_visible("Tears: 0 cm") and tab.count(css(".water.dry")) == 1
}

test "a long fit brings a fish and bubbles, and sets the portrait off" {
  set_time_limit(120s)
  tab = open_tab("/")
  tab.set_frame_rate(12)
  expect tab.count(css(".fish, .guffaw, .bubble")) == 0
  hold_key(tab, "a", 30s)
  expect tab.is_visible("Tears: 150 cm") and tab.count(css(".fish, .guffaw")) == 2
  expect tab.count(css(".bubble")) == 7
}

test "the ruler has the same scale as the water, 2 units for each centimeter above the floor" {
  expect measure(open_tab("/"), css(".ruler text", text: "100"), "y") == 320.0
}
