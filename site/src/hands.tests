import test_tabs { BrowserTab, css, open_tab, wait }
import ./audience { caption_of, hold_key, wait_for_bursts }
import ./rules/burst { Strings }
import ./rules/show { Speaker }
import ./rules/speakers { FakeSpeaker, played }

with test_tabs, Speaker = FakeSpeaker {}

// The shares are of the stage's width and height, from its top left corner.
fn point_on_stage(tab: BrowserTab, across: F64, down: F64) {
  box = tab.bounding_box(css(".stage"))
  tab.point_at(css(".stage"), across * box.width, down * box.height)
}

fn sliders_of(tab: BrowserTab) -> Text { "{tab.value(css("#pitch"))} {tab.value(css("#hold"))}" }

test "the pointer sets the pitch and the hold of what's played" {
  tab = open_tab("/")
  point_on_stage(tab, 0.9, 0.25)
  tab.press("a")
  expect played()[0].strings == Strings { pitch: 75, hold: 90 }
  expect sliders_of(tab) == "75 90" and tab.is_visible("lips sealed")
  expect caption_of(tab) == "HMPH"
}

test "when the mouse leaves, the strings go back to where the sliders put them" {
  tab = open_tab("/")
  tab.type(css("#hold"), "55")
  point_on_stage(tab, 0.1, 0.8)
  expect sliders_of(tab) == "20 10" and tab.is_visible("letting it out")
  tab.hover(css("h1"))
  expect sliders_of(tab) == "50 55" and tab.is_visible("trying not to")
}

test "an arrow key that moves one string leaves the other with the mouse" {
  (arrow, pointed, left) = each(("up", "85 90", "85 0"), ("left", "75 80", "50 80"))
  tab = open_tab("/")
  point_on_stage(tab, 0.9, 0.25)
  tab.press(arrow)
  expect sliders_of(tab) == pointed
  tab.hover(css("h1"))
  expect sliders_of(tab) == left
}

test "choosing a singer from the keyboard leaves the strings with the mouse" {
  tab = open_tab("/")
  point_on_stage(tab, 0.9, 0.25)
  tab.press_in("The Baron", "enter")
  tab.press("a")
  expect played()[0].strings == Strings { singer: :baron, pitch: 75, hold: 90 }
}

test "a finger leaves the strings where it lifts" {
  tab = open_tab("/")
  tab.tap(css(".stage"))
  wait(1s)
  expect sliders_of(tab) == "50 50" and caption_of(tab) == "HA"
}

test "pressing the stage repeats the last syllable, even if the drag goes off its edge" {
  set_time_limit(120s)
  tab = open_tab("/")
  tab.press("d")
  wait(300ms)
  point_on_stage(tab, 0.2, 0.5)
  tab.pointer_down()
  point_on_stage(tab, -0.01, -0.05)
  wait(350ms)
  expect sliders_of(tab) == "100 0"
  tab.pointer_up()
  wait(1s)
  expect caption_of(tab) == "HO HO HO"
}

fn click_left_of_stage(tab: BrowserTab) {
  point_on_stage(tab, 0.02, 0.5)
  tab.click(css(".stage"))
}

test "pressing the stage gives ha at first, and repeats a take's syllable as it does a key's" {
  set_time_limit(120s)
  tab = open_tab("/")
  click_left_of_stage(tab)
  expect caption_of(tab) == "HA"
  tab.click("Start over")
  tab.type("Your own joke", "ha hi ho he hu")
  tab.press("enter")
  wait(2s)
  tab.click("Keep laugh")
  tab.click("Start over")
  tab.press("d")
  tab.click("Start over")

  tab.press("1")
  wait_for_bursts(tab, 5)
  click_left_of_stage(tab)
  wait(1s)
  expect caption_of(tab) == "HA HEE HO HEH HOO hoo"
}

test "the arrow keys move the strings, and stop at their ends" {
  tab = open_tab("/")
  for arrow in ["left", "right", "right", "up", "down", "down"] { tab.press(arrow) }
  expect sliders_of(tab) == "40 20"
  tab.press_in(css("#pitch"), "right")
  expect tab.value(css("#hold")) == "20"
}

test "a laugh that's held in snorts, and then blows the lips open" {
  tab = open_tab("/")
  tab.type(css("#hold"), "100")
  hold_key(tab, "a", 2600ms)
  expect caption_of(tab) == "HMPH mmf mmf mmf mmf sngk sngk BWAAH HA ha ha hm"
}

test "a singer who takes over in the middle of a laugh is seen and heard" {
  tab = open_tab("/")
  tab.key_down("a")
  tab.click("The Baron")
  wait(400ms)
  expect played().map(it => it.strings.singer) == [:diva, :baron]
  expect tab.count(css(".puppet.baron")) == 1
  expect tab.texts(css("[aria-pressed=true]")) == ["The Baron"]
}

test "a high syllable is written above a low one" {
  tab = open_tab("/")
  for pitch in ["0", "100"] {
    tab.type(css("#pitch"), pitch)
    tab.press("a")
    wait(300ms)
  }

  boxes = tab.bounding_boxes(css(".syllable"))
  expect boxes[1].y + boxes[1].height / 2.0 < boxes[0].y + boxes[0].height / 2.0
}
