import test_tabs { css, open_tab, role, wait }
import ./audience { caption_of, hold_key, is_in_window, wait_for_bursts, window_sizes }
import ./rules/speakers { FakeSpeaker, played, played_words }

with test_tabs, Speaker = FakeSpeaker {}

test "README.md's first laugh goes as it's shown" {
  set_time_limit(120s)
  tab = open_tab("/")
  for letter in ["a", "s", "d"] { tab.press(letter) }
  wait(1s)
  expect caption_of(tab) == "HA HEE HO"

  tab.click("Start over")
  hold_key(tab, "a", 3500ms)
  expect caption_of(tab) == "HA HA HA HA HA ha ha ha ha ha ha hhhah hhhah hhhah HAAAH"

  tab.click("Start over")
  for _ in 0..10 { tab.press("right") }
  tab.key_down("a")
  wait_for_bursts(tab, 8)
  expect caption_of(tab) == "HMPH mmf mmf mmf mmf sngk sngk BWAAH"
}

test "each key fires its syllable" {
  tab = open_tab("/")
  expect tab.is_visible("0 bursts")
  for letter in ["a", "s", "shift+d", "f", "g", "h", "ctrl+a"] {
    tab.press(letter)
    wait(300ms)
  }

  expect caption_of(tab) == "HA HEE HO HEH HOO" and tab.is_visible("5 bursts")
}

test "a click, a tap and Enter each fire one burst" {
  set_time_limit(120s)
  tab = open_tab("/")
  tab.click(role(:button, "ha"))
  tab.tap(role(:button, "hee"))
  tab.press_in(role(:button, "ho"), "enter")
  wait(2s)
  expect caption_of(tab) == "HA HEE HO"
}

test "a held key laughs its way to a gasp, and the caption is what was played" {
  tab = open_tab("/")
  hold_key(tab, "d", 3500ms)
  wait(2s)
  expect caption_of(tab) == "HO HO HO HO HO ho ho ho ho ho ho hhhoh hhhoh hhhoh HOOOH"
  expect played_words().join(" ") == caption_of(tab)
}

test "mashed keys that aren't played aren't captioned" {
  tab = open_tab("/")
  for letter in ["a", "s", "d", "f", "g", "a", "s"] { tab.press(letter) }
  wait(3s)
  expect caption_of(tab) == "HA HEE HO HEH" and played().size == 4
}

test "the keyboard's own repeats don't pile up" {
  tab = open_tab("/")
  tab.key_down("a")
  for _ in 0..5 { tab.key_repeat("a") }
  tab.key_up("a")
  wait(2s)
  expect caption_of(tab) == "HA"
}

test "a key is let go when the pointer lifts somewhere else" {
  set_time_limit(120s)
  tab = open_tab("/")
  tab.hover(role(:button, "ha"))
  tab.pointer_down()
  wait(600ms)
  expect tab.count(css(".key.down")) == 1
  tab.point_at(css("h1"), 5.0, 5.0)
  tab.pointer_up()
  wait(2s)
  expect caption_of(tab) == "HA HA HA" and tab.count(css(".key.down")) == 0
}

test "two fingers take turns, until the touch is interrupted" {
  set_time_limit(120s)
  tab = open_tab("/")
  tab.finger_down(role(:button, "ha"), 20.0, 20.0, finger: 1)
  tab.finger_down(role(:button, "hoo"), 20.0, 20.0, finger: 2)
  wait(850ms)
  tab.cancel_touch()
  wait(2s)
  expect caption_of(tab) == "HA HOO HA HOO"
}

test "leaving the tab lets go of the keys" {
  tab = open_tab("/")
  tab.key_down("a")
  tab.hide()
  wait(5s)
  tab.show()
  wait(2s)
  expect caption_of(tab) == "HA"
}

test "a new fit starts a new line, and the old one stays" {
  tab = open_tab("/")
  hold_key(tab, "a", 400ms)
  wait(4s)
  tab.press("s")
  expect caption_of(tab) == "HA HA HEE" and tab.count(css(".fit + .syllable")) == 2
}

test "the singer's eyes screw up for a laugh, and the face comes back to rest" {
  tab = open_tab("/")
  resting = tab.attribute(css(".stage .lips"), "d")
  tab.press("a")
  wait(150ms)
  expect tab.count(css(".shut")) == 2 and tab.attribute(css(".stage .lips"), "d") != resting
  wait(2s)
  expect tab.count(css(".shut")) == 0 and tab.attribute(css(".stage .lips"), "d") == resting
}

test "a caption of several passages loses no syllable, and can be cleared" {
  set_time_limit(120s)
  tab = open_tab("/")
  tab.set_frame_rate(12)
  tab.key_down("s")
  hold_key(tab, "a", 70s)
  expect played().size > 150 and caption_of(tab) == played_words().join(" ")
  tab.click("Start over")
  expect caption_of(tab) == "" and tab.is_visible("0 bursts")
}

test "every window shows the stage, the caption and the keys together, without scrolling" {
  set_time_limit(120s)
  tab = open_tab("/")
  roomy = [(320, 568), (390, 760), (820, 1100), (1024, 620), (1920, 1080)]
  for (width, height) in window_sizes() + [(820, 1100), (915, 412), (1024, 620)] {
    tab.resize(width, height)
    boxes = tab.bounding_boxes(css(".stage, .caption, .keys"))
    expect boxes.all(box => is_in_window(box, width, height))
    expect not tab.overflows_horizontally(css("html"))

    // The stage gets a third of the window, and the others stay big enough for a child's finger.
    expect boxes[0].height >= F64(height) / 3.0 and boxes.all(box => box.height >= 44.0)
    if roomy.has((width, height)) { expect boxes[0].height > 240.0 }
  }
}

test "the caption scrolls to keep its latest syllable in sight" {
  set_time_limit(120s)
  tab = open_tab("/")
  tab.resize(320, 568)
  tab.set_frame_rate(12)
  hold_key(tab, "a", 7s)
  latest = tab.bounding_box(css(".syllable:last-child"))
  expect latest.overlaps(tab.bounding_box(css(".words")))
  expect not tab.bounding_box(css(".fit + .syllable")).overlaps(tab.bounding_box(css(".words")))
}

test "nothing that's pressed at random breaks the page" {
  set_time_limit(120s)
  tab = open_tab("/")
  tab.set_frame_rate(4)
  tab.run_random_steps(40)
}
