// Which presses hold a key down, and what lets go of it.
import test_tabs { css, open_tab, role, wait }
import ../audience { air_of, caption_of, wait_for_bursts }
import ../rules/show { Speaker }
import ../rules/speakers { FakeSpeaker }

with test_tabs, Speaker = FakeSpeaker {}

test "Command lets go of a key, which a Mac would never report" {
  tab = open_tab("/")
  tab.key_down("a")
  wait_for_bursts(tab, 3)
  expect tab.count(css(".key.down")) == 1
  tab.key_down("meta")
  wait(2s)
  expect caption_of(tab) == "HA HA HA" and tab.count(css(".key.down")) == 0
}

test "the right mouse button doesn't press a key, Breathe or the stage" {
  set_time_limit(120s)
  tab = open_tab("/")
  tab.press("a")
  for target in [role(:button, "hee"), role(:button, "Breathe"), css(".stage")] {
    tab.right_click(target)
    expect tab.count(css(".key.down")) == 0
  }

  wait(500ms)
  expect caption_of(tab) == "HA" and air_of(tab) == 92 and tab.count(css(".draft")) == 0
}
