// An output that stays off at the first press.
import test_tabs { css, open_tab, role, wait }
import ../audience { caption_of }
import ../rules/show { Speaker }
import ../rules/speakers { ReluctantSpeaker }

with test_tabs

test "while the sound is off the page says so, and captions nothing"
    with Speaker = ReluctantSpeaker {} {
  tab = open_tab("/")
  tab.press("a")
  wait(1s)
  expect caption_of(tab) == "" and tab.has_text(role(:alert), "sound off")
  tab.press("s")
  wait(1s)
  expect caption_of(tab) == "HA HEE" and tab.count(css(".prompter[role=alert]")) == 0
}

test "lifting a pointer tries the sound again" with Speaker = ReluctantSpeaker {} {
  tab = open_tab("/")
  tab.click(role(:button, "ha"))
  wait(100ms)
  expect caption_of(tab) == "HA"
}

test "a joke switches the sound on" with Speaker = ReluctantSpeaker { attempts: 1 } {
  tab = open_tab("/")
  tab.type("Your own joke", "oh")
  tab.click("Tell my joke")
  wait(1s)
  expect caption_of(tab) == "HO"
}
