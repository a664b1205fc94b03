import test_tabs { becomes_true, css, open_tab }
import ./audience { air_of, measure }
import ./rules/speakers { FakeSpeaker }

// The belly's radius is 78, and 0.58 more for each unit of air.
test "the stage draws the time that a frame has brought, and not the frame before's"
    with test_tabs, Speaker = FakeSpeaker {} {
  tab = open_tab("/")
  tab.set_frame_rate(10)
  for letter in ["a", "b"] { tab.press(letter) }
  expect becomes_true(1s, () => air_of(tab) > 92)
  expect measure(tab, css(".torso"), "rx").is_near(78.0 + 0.58 * F64(air_of(tab)), 0.5)
}
