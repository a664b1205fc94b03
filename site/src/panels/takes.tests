import test_tabs { BoundingBox, BrowserTab, css, open_tab, role, wait }
import ../audience { caption_of, hold_key, takes_of }
import ../rules/show { Speaker }
import ../rules/speakers { FakeSpeaker, StallingSpeaker }

with test_tabs, Speaker = FakeSpeaker {}

const hint = "Play a laugh, and press Keep laugh. Its number key will play it again."
const unreadable = "The takes that this browser stored can't be read. You can keep new ones."

test "the latest fit is kept, and outlasts Start over and a reload" {
  tab = open_tab("/")
  expect tab.is_disabled("Keep laugh") and tab.is_visible(hint) and not tab.is_visible(unreadable)
  tab.press("g")
  wait(3s)
  for letter in ["a", "s", "d", "f"] { tab.press(letter) }
  wait(1s)
  tab.click("Keep laugh")
  expect takes_of(tab) == ["1 HA HEE HO"] and not tab.is_visible(hint)
  tab.click("Start over")
  expect takes_of(tab) == ["1 HA HEE HO"] and tab.is_disabled("Keep laugh")
  tab.reload()
  expect takes_of(tab) == ["1 HA HEE HO"] and caption_of(tab) == ""
}

test "keeping a joke's laugh doesn't interrupt it" {
  tab = open_tab("/")
  tab.type("Your own joke", "ha hi ho he hu")
  tab.press("enter")
  wait(1100ms)
  tab.click("Keep laugh")
  expect takes_of(tab) == ["1 HA HEE"] and tab.count(css(".joke")) == 1
  wait(1s)
  expect caption_of(tab) == "HA HEE HO HEH HOO"
}

test "only what has been heard is kept" with Speaker = StallingSpeaker([(100ms, 1h)]) {
  tab = open_tab("/")
  tab.press("a")
  tab.press("s")
  wait(1s)
  tab.click("Keep laugh")
  expect Speaker.play.calls.size == 2 and takes_of(tab) == ["1 HA"]
}

test "a tenth take is refused" {
  tab = open_tab("/")
  tab.press("a")
  for _ in 0..9 { tab.click("Keep laugh") }
  expect tab.count(css(".toast")) == 0
  tab.click("Keep laugh")
  expect tab.is_visible("All 9 places are full. Delete a take to make room.")
  expect takes_of(tab) == List.filled_by(9, i => "{i + 1} HA")
}

// This is the ticket's case 8.
test "every tab has the same takes, and one that the browser won't store isn't kept" {
  (first, second) = (open_tab("/"), open_tab("/"))
  first.press("a")
  first.click("Keep laugh")
  second.press("s")
  second.click("Keep laugh")
  expect takes_of(first) == ["1 HA", "2 HEE"] and takes_of(second) == ["1 HA", "2 HEE"]

  first.set_storage_full(true)
  first.press("d")
  wait(300ms)
  first.click("Keep laugh")
  expect first.is_visible("The laugh couldn't be kept, since this browser wouldn't store it.")
  expect takes_of(first) == ["1 HA", "2 HEE"] and takes_of(second) == ["1 HA", "2 HEE"]
  first.reload()
  expect takes_of(first) == ["1 HA", "2 HEE"]
}

test "a take that wasn't stored doesn't turn up with a later one" {
  tab = open_tab("/")
  tab.press("a")
  tab.set_storage_full(true)
  tab.click("Keep laugh")
  tab.set_storage_full(false)
  wait(10s)
  expect takes_of(tab).is_empty()
  tab.press("s")
  tab.click("Keep laugh")
  expect takes_of(tab) == ["1 HEE"] and tab.count(css(".toast")) == 0
}

test "a tab that missed another's take doesn't overwrite it" {
  (tab, other) = (open_tab("/"), open_tab("/", browser: "other"))
  other.press("a")
  other.click("Keep laugh")
  tab.store(:local, "takes", other.stored(:local, "takes"), is_heard: false)
  tab.press("s")
  tab.click("Keep laugh")
  expect takes_of(tab) == ["1 HA", "2 HEE"]
}

test "if what's stored can't be read, the page says so and works" {
  set_time_limit(120s)
  (good, bad) = each(
    ("\{", "not JSON"),
    ("places", "other"),
    (",null]", "]"),
    (`"name":"HA"`, `"name":""`),
    (`"ha"`, `"hum"`),
    (`"pitch":50`, `"pitch":101`),
    (`"pause":0`, `"pause":250`),
    (`"beats":[`, `"beats":[],"other":[`),
  )
  tab = open_tab("/")
  tab.press("a")
  tab.click("Keep laugh")
  damaged = (tab.stored(:local, "takes") else panic("nothing was stored")).replace(good, bad)
  tab.store(:local, "takes", damaged, is_heard: false)
  tab.reload()
  expect tab.texts(role(:alert)) == [unreadable] and takes_of(tab).is_empty()

  tab.press("s")
  tab.click("Keep laugh")
  expect takes_of(tab) == ["1 HEE"] and not tab.is_visible(unreadable)
  expect tab.stored(:local, "takes.unread") == damaged
}

test "a tab that comes back has the takes that were kept while it was frozen" {
  (tab, other) = (open_tab("/"), open_tab("/", browser: "other"))
  other.press("a")
  other.click("Keep laugh")
  tab.hide()
  tab.store(:local, "takes", other.stored(:local, "takes"), is_heard: false)
  tab.show()
  expect takes_of(tab) == ["1 HA"]
}

fn is_in_window(box: BoundingBox, width: Int, height: Int) -> Bool {
  box.x >= 0.0
    and box.x + box.width <= F64(width)
    and box.y >= 0.0
    and box.y + box.height <= F64(height)
}

test "at 1280 by 800, the stage, Keep laugh and nine takes are in sight with the other controls" {
  set_time_limit(120s)
  tab = open_tab("/")
  tab.resize(1280, 800)
  tab.press("a")
  for _ in 0..9 { tab.click("Keep laugh") }
  boxes = tab.bounding_boxes(css(".stage, .caption, .keys, aside, .keep, .cue"))
  expect boxes.size == 14 and boxes.all(box => is_in_window(box, 1280, 800))
  expect boxes.all(box => boxes.count(other => box.overlaps(other)) == 1)
}
