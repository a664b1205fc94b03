import test_tabs { open_tab, wait }
import ../audience { caption_of, hold_key }
import ../rules/show { Speaker }
import ../rules/speakers { FakeSpeaker }

with test_tabs, Speaker = FakeSpeaker {}

test "the whole caption is copied, and the latest fit is saved" {
  tab = open_tab("/")
  expect tab.is_disabled("Save laugh") and tab.is_disabled("Copy caption")
  hold_key(tab, "a", 600ms)
  wait(4s)
  hold_key(tab, "s", 400ms)
  tab.click("Copy caption")
  expect tab.copied() == "HA HA HA\nHEE HEE"
  tab.click("Save laugh")
  wait(1s)

  // Two belly laughs last 0.48 seconds, at 48,000 bytes a second.
  expect tab.downloads().map(file => "{file.name} {file.body.size - 44}") == ["laugh.wav 23040"]
}

test "starting over in the middle of a joke leaves a dry room and a rested singer" {
  tab = open_tab("/")
  fresh = tab.screen()
  tab.click("Tell a joke")
  wait(6s)
  tab.press("s")
  expect tab.screen() != fresh
  tab.click("Start over")
  expect tab.screen() == fresh
  wait(2s)
  tab.press("d")
  expect caption_of(tab) == "HO"
}
