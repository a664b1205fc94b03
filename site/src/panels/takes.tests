import test_tabs { BrowserTab, css, open_tab, role, wait }
import ../audience { caption_of, hold_key, is_in_window, takes_of }
import ../rules/show { Speaker }
import ../rules/speakers { FakeSpeaker }

with test_tabs, Speaker = FakeSpeaker {}

const hint = "Play a laugh, and press Keep laugh. Its number key will play it again."
const unreadable = "The takes that this browser stored can't be read. You can keep new ones."

test "the latest fit is kept, and outlasts Start over and a reload" {
  tab = open_tab("/")
  expect tab.is_disabled("Keep laugh") and tab.is_visible(hint) and not tab.is_visible(unreadable)
  tab.press("g")
  wait(3s)
  for letter in ["a", "s", "d", "f"] { tab.press(letter) }
  wait(1s)
  tab.click("Keep laugh")
  expect takes_of(tab) == ["1 HA HEE HO"] and not tab.is_visible(hint)
  tab.click("Start over")
  expect takes_of(tab) == ["1 HA HEE HO"] and tab.is_disabled("Keep laugh")
  tab.reload()
  expect takes_of(tab) == ["1 HA HEE HO"] and caption_of(tab) == ""
}

test "keeping a joke's laugh doesn't interrupt it" {
  tab = open_tab("/")
  tab.type("Your own joke", "ha hi ho he hu")
  tab.press("enter")
  wait(1100ms)
  tab.click("Keep laugh")
  expect takes_of(tab) == ["1 HA HEE"] and tab.count(css(".joke")) == 1
  wait(1s)
  expect caption_of(tab) == "HA HEE HO HEH HOO"
}

test "a tenth take is refused" {
  tab = open_tab("/")
  tab.press("a")
  for _ in 0..9 { tab.click("Keep laugh") }
  expect tab.count(css(".toast")) == 0
  tab.click("Keep laugh")
  expect tab.is_visible("All 9 places are full. Delete a take to make room.")
  expect takes_of(tab) == List.filled_by(9, i => "{i + 1} HA")
}

test "every tab has the same takes, and one that the browser won't store isn't kept" {
  (first, second) = (open_tab("/"), open_tab("/"))
  first.press("a")
  first.click("Keep laugh")
  second.press("s")
  second.click("Keep laugh")
  expect takes_of(first) == ["1 HA", "2 HEE"] and takes_of(second) == ["1 HA", "2 HEE"]

  first.set_storage_full(true)
  first.press("d")
  wait(300ms)
  first.click("Keep laugh")
  expect first.is_visible("The laugh couldn't be kept, since this browser wouldn't store it.")
  expect takes_of(first) == ["1 HA", "2 HEE"] and takes_of(second) == ["1 HA", "2 HEE"]
  first.reload()
  expect takes_of(first) == ["1 HA", "2 HEE"]
}

test "a take that wasn't stored doesn't turn up with a later one" {
  tab = open_tab("/")
  tab.press("a")
  tab.set_storage_full(true)
  tab.click("Keep laugh")
  tab.set_storage_full(false)
  wait(10s)
  expect takes_of(tab).is_empty()
  tab.press("s")
  tab.click("Keep laugh")
  expect takes_of(tab) == ["1 HEE"] and tab.count(css(".toast")) == 0
}

test "a tab that missed another's take doesn't overwrite it" {
  (tab, other) = (open_tab("/"), open_tab("/", browser: "other"))
  other.press("a")
  other.click("Keep laugh")
  tab.store(:local, "takes", other.stored(:local, "takes"), is_heard: false)
  tab.press("s")
  tab.click("Keep laugh")
  expect takes_of(tab) == ["1 HA", "2 HEE"]
}

test "if what's stored can't be read, the page says so and works" {
  set_time_limit(120s)
  (good, bad) = each(
    ("\{", "not JSON"),
    ("places", "other"),
    (",null]", "]"),
    (`"name":"HA"`, `"name":""`),
    (`"ha"`, `"hum"`),
    (`"pitch":50`, `"pitch":101`),
    (`"pause":0`, `"pause":250`),
    (`"beats":[`, `"beats":[],"other":[`),
  )
  tab = open_tab("/")
  tab.press("a")
  tab.click("Keep laugh")
  damaged = (tab.stored(:local, "takes") else panic("nothing was stored")).replace(good, bad)
  tab.store(:local, "takes", damaged, is_heard: false)
  tab.reload()
  expect tab.texts(role(:alert)) == [unreadable] and takes_of(tab).is_empty()

  tab.press("s")
  tab.click("Keep laugh")
  expect takes_of(tab) == ["1 HEE"] and not tab.is_visible(unreadable)
  expect tab.stored(:local, "takes.unread") == damaged
}

test "a tab that comes back has the takes that were kept while it was frozen" {
  (tab, other) = (open_tab("/"), open_tab("/", browser: "other"))
  other.press("a")
  other.click("Keep laugh")
  tab.hide()
  tab.store(:local, "takes", other.stored(:local, "takes"), is_heard: false)
  tab.show()
  expect takes_of(tab) == ["1 HA"]
}

test "at 1280 by 800, the stage, Keep laugh and nine takes are in sight with the other controls" {
  set_time_limit(120s)
  tab = open_tab("/")
  tab.resize(1280, 800)
  tab.press("a")
  for _ in 0..9 { tab.click("Keep laugh") }
  boxes = tab.bounding_boxes(css(".stage, .caption, .keys, aside, .keep, .cue"))
  expect boxes.size == 14 and boxes.all(box => is_in_window(box, 1280, 800))
  expect boxes.all(box => boxes.count(other => box.overlaps(other)) == 1)
}

fn delete(tab: BrowserTab, number: Int) {
  tab.click("Delete take {number}")
  tab.click("Delete")
}

fn rename(tab: BrowserTab, number: Int, name: Str) {
  tab.click("Rename take {number}")
  tab.type("Name of take {number}", name)
  tab.press("enter")
}

test "a deleted take's place is used again, and a take can be renamed" {
  set_time_limit(120s)
  tab = open_tab("/")
  tab.press("a")
  for _ in 0..10 { tab.click("Keep laugh") }
  var names = List.filled_by(9, i => "{i + 1} HA")
  delete(tab, 4)
  expect takes_of(tab) == names[..3] + names[4..]
  wait(3s)
  tab.press("g")
  tab.click("Keep laugh")
  names[3] = "4 HOO"
  expect takes_of(tab) == names

  rename(tab, 4, "  Witch 1 ")
  wait(1s)
  names[3] = "4 Witch 1"
  expect takes_of(tab) == names and caption_of(tab) == "HA HOO"
  for name in ["a".repeat(25), "   "] {
    rename(tab, 4, name)
    expect tab.is_visible("A name needs 1 to 24 characters, not counting spaces at either end.")
    tab.click("Cancel")
    expect takes_of(tab) == names
  }

  tab.reload()
  tab.press("4")
  wait(1s)
  expect takes_of(tab) == names and caption_of(tab) == "HOO"
}

test "a take isn't deleted unless that's agreed, and the keys work afterwards" {
  tab = open_tab("/")
  tab.press("a")
  for _ in 0..2 { tab.click("Keep laugh") }
  tab.click("Delete take 1")
  expect tab.is_visible("Delete take 1, “HA”?")
  tab.click("Cancel")
  expect takes_of(tab) == ["1 HA", "2 HA"]
  delete(tab, 1)
  tab.press("2")
  wait(1s)
  expect takes_of(tab) == ["2 HA"] and caption_of(tab) == "HA HA"
}

test "a change that the browser won't store leaves the takes as they were" {
  tab = open_tab("/")
  tab.press("a")
  tab.click("Keep laugh")
  tab.set_storage_full(true)
  rename(tab, 1, "Witch")
  expect tab.is_visible(
    "The take couldn't be renamed, since this browser wouldn't store the change."
  )
  tab.click("Cancel")
  delete(tab, 1)
  expect tab.is_visible(
    "The take couldn't be deleted, since this browser wouldn't store the change."
  )
  expect takes_of(tab) == ["1 HA"]
}

test "a take stops if any tab deletes it, but not if it's renamed or another is deleted" {
  set_time_limit(120s)
  (tab, other) = (open_tab("/"), open_tab("/"))
  editor = if each(false, true) { other } else { tab }
  hold_key(tab, "a", 1100ms)
  for _ in 0..2 { tab.click("Keep laugh") }
  tab.click("Start over")
  tab.press("1")
  rename(editor, 1, "Witch")
  delete(editor, 2)
  wait(600ms)
  expect takes_of(tab) == ["1 Witch playing"]
  delete(editor, 1)
  wait(2s)
  expect caption_of(tab) == "HA HA HA" and tab.is_disabled("Shush!")
}

test "an answer about a take that another tab has replaced leaves the new one alone" {
  (tab, other) = (open_tab("/"), open_tab("/"))
  other.press("a")
  other.click("Keep laugh")
  tab.click("Delete take 1")
  delete(other, 1)
  other.click("Keep laugh")
  tab.click("Delete")
  expect takes_of(tab) == ["1 HA"] and takes_of(other) == ["1 HA"]

  tab.click("Rename take 1")
  expect tab.count(role(:dialog)) == 1
  delete(other, 1)
  other.click("Keep laugh")
  expect tab.count(role(:dialog)) == 0
}

test "a key that's let go while a question is open stops repeating" {
  set_time_limit(120s)
  tab = open_tab("/")
  tab.key_down("a")
  tab.click("Keep laugh")
  tab.click(each("Delete take 1", "Rename take 1"))
  tab.key_up("a")
  wait(1s)
  expect caption_of(tab) == "HA"
}

test "on a phone that's on its side, the takes don't push the stage away from the other controls" {
  set_time_limit(120s)
  tab = open_tab("/")
  tab.resize(915, 412)
  tab.press("a")
  for _ in 0..9 { tab.click("Keep laugh") }
  for control in [css("#hold"), "Start over", "Delete take 9"] {
    tab.hover(control)
    expect is_in_window(tab.bounding_box(css(".stage")), 915, 412)
  }
}
