// How the player snatches a breath. One that waits for the output is tested in stalled_output/.
import test_tabs { becomes_true, css, open_tab, role, wait }
import ./audience {
  air_of, breathe_through_joke, caption_of, open_laughing, open_with_a_kept_breath, store_take,
  stored_beat, wait_for_bursts, window_sizes,
}
import ./rules/show { Speaker }
import ./rules/speakers { FakeSpeaker, pauses, played }

with test_tabs, Speaker = FakeSpeaker {}

test "B during a held key's burst gives 40 air after it, and the key goes on" {
  set_time_limit(120s)
  (key, word, pause, air) = each(("b", "ha", 40, 58), ("ctrl+b", "hhhah", 0, 18))
  tab = open_laughing(11)
  expect tab.is_visible("Air: 24") and tab.is_visible("Out of air! Press B to breathe.")
  tab.press(key)
  wait_for_bursts(tab, 12)
  expect caption_of(tab) == "HA HA HA HA HA ha ha ha ha ha ha {word}"
  expect pauses()[10] == pause and tab.is_visible("Air: {air}")
}

test "a breath adds to what a gasp wins back" {
  set_time_limit(120s)
  tab = open_laughing(15)
  tab.press("b")
  wait_for_bursts(tab, 16)
  expect caption_of(tab).ends_with(" HAAAH HA") and tab.is_visible("Air: 92")
  expect pauses()[14] == 40
}

test "a breath lasts though the lungs fill early, and the pressure leaks as in any silence" {
  set_time_limit(120s)
  tab = open_tab("/")
  tab.type(css("#hold"), "100")
  tab.key_down("s")
  wait_for_bursts(tab, 6)
  expect tab.texts(css(".reading span"))[..2] == ["85", "78"]
  tab.press("b")
  wait_for_bursts(tab, 7)
  expect tab.texts(css(".reading span"))[..2] == ["97", "90"] and pauses()[5] == 40
  wait_for_bursts(tab, 8)
  expect caption_of(tab) == "HMPH mmf mmf mmf mmf sngk sngk PFEEE"
}

test "a breath comes before the presses that are waiting, and is saved as silence" {
  set_time_limit(120s)
  tab = open_tab("/")
  for letter in ["a", "s", "d", "b"] { tab.press(letter) }
  wait_for_bursts(tab, 3)
  expect caption_of(tab) == "HA HEE HO" and tab.is_visible("Air: 84") and pauses() == [40, 0]
  tab.click("Save laugh")
  wait(1s)

  // A tick is 480 bytes, and a belly laugh lasts 24 ticks.
  sound = tab.downloads()[0].body[44..]
  expect sound.size == 480 * (3 * 24 + 40)
  expect sound[480 * 24..480 * 64].all(it => it == 0)
  expect sound[480 * 64..480 * 66].any(it => it != 0)
}

test "pressing B again, or holding it, gives no second breath" {
  set_time_limit(120s)
  tab = open_laughing(14)
  expect tab.is_visible("Air: 6")
  for _ in 0..2 { tab.press("b") }
  tab.key_down("b")
  while played().size < 19 {
    wait(50ms)
    tab.key_repeat("b")
  }

  expect played()[14].air == 46 and pauses()[13..] == [40, 0, 0, 0, 0]
  expect caption_of(tab).ends_with(" hhhah ha ha ha hhhah hhhah")
}

test "Breathe in a silence gives exactly 40 air, and no sound, syllable or tears" {
  set_time_limit(120s)
  tab = open_laughing(14)
  tab.key_up("a")
  wait(940ms)
  tab.set_frame_rate(100)
  air = air_of(tab)
  expect 6 < air < 30 and tab.is_visible("Tears: 14 cm")
  tab.click("Breathe")
  wait(200ms)
  expect tab.count(css(".draft")) == 2 and tab.count(css(".breathe.down")) == 1
  wait(200ms)
  expect air_of(tab) == air + 40 and tab.count(css(".draft, .breathe.down")) == 0
  expect played().size == 14 and tab.is_visible("14 bursts") and tab.is_visible("Tears: 14 cm")
}

test "B does nothing if the lungs are full" {
  tab = open_tab("/")
  for letter in ["b", "a"] { tab.press(letter) }
  expect caption_of(tab) == "HA"
  wait(400ms)
  expect air_of(tab) == 92
}

test "a b that's typed in a field is only text" {
  tab = open_tab("/")
  tab.press("a")
  wait(300ms)
  tab.press_in("Your own joke", "b")
  wait(200ms)
  expect tab.value("Your own joke") == "b" and air_of(tab) == 92
}

test "Start over cancels a breath that's waiting or under way" {
  (time, drafts) = each((100ms, 0), (400ms, 2))
  tab = open_tab("/")
  resting = tab.attribute(css(".stage .lips"), "d")
  tab.press("a")
  tab.click("Breathe")
  wait(time)
  expect tab.count(css(".draft")) == drafts and tab.count(css(".breathe.down")) == 1
  tab.click("Start over")
  expect air_of(tab) == 100 and tab.count(css(".draft, .breathe.down")) == 0
  if each(false, true) {
    wait(450ms)
    expect tab.attribute(css(".stage .lips"), "d") == resting
  }

  for letter in ["a", "s"] { tab.press(letter) }
  expect caption_of(tab) == "HA"
  wait(300ms)
  expect caption_of(tab) == "HA HEE"
}

test "Shush stops a joke, but not the breath that's waiting" {
  set_time_limit(120s)
  tab = open_tab("/")
  tab.paste("Your own joke", "ha".repeat(20))
  tab.press("enter")
  wait_for_bursts(tab, 11)
  tab.press("b")
  tab.click("Shush!")
  expect becomes_true(1s, () => tab.count(css(".draft")) > 0)
  tab.press("s")
  wait_for_bursts(tab, 12)
  wait(400ms)
  expect caption_of(tab) == "HA HA HA HA HA ha ha ha ha ha ha hee" and air_of(tab) == 58
}

test "on a small phone, a second finger on Breathe works while the first holds a syllable" {
  set_time_limit(240s)
  tab = open_tab("/")
  tab.resize(320, 480)
  tab.finger_down(role(:button, "ha"), 20.0, 20.0, finger: 1)
  wait(2s)
  wait_for_bursts(tab, 11)
  tab.finger_down(role(:button, "Breathe"), 20.0, 20.0, finger: 2)
  tab.finger_up(finger: 2)
  wait_for_bursts(tab, 12)
  expect played()[11].spelling() == "ha" and pauses()[10] == 40 and air_of(tab) == 58
  boxes = tab.bounding_boxes(css(".stage, .caption, .key"))
  expect boxes.size == 8 and boxes.all(box => box.y >= 0.0 and box.y + box.height <= 480.0)
}

test "Breathe gives one breath, however long the mouse or Enter holds it down" {
  set_time_limit(240s)
  is_mouse = each(false, true)
  tab = open_laughing(8)
  if is_mouse {
    tab.hover(role(:button, "Breathe"))
    tab.pointer_down()
  } else {
    tab.focus(role(:button, "Breathe"))
    tab.key_down("enter")
  }

  wait_for_bursts(tab, 9)
  if is_mouse { tab.pointer_up() } else { tab.key_repeat("enter") }
  wait(700ms)
  expect pauses()[7..10] == [40, 0, 0]
}

test "in every window, Breathe shows its key, and each of the six keys is big enough to hit" {
  set_time_limit(240s)
  tab = open_tab("/")
  for (width, height) in window_sizes() {
    tab.resize(width, height)
    expect tab.is_visible(css(".breathe kbd", text: "B"))
    for box in tab.bounding_boxes(css(".key")) {
      expect box.width >= 44.0 and box.x + box.width <= F64(width)
      expect box.height >= 44.0 and box.y + box.height <= F64(height)
    }

    expect not tab.overflows_horizontally(css(".breathe"))
    expect not tab.overflows_horizontally(css(".key.hoo"))
  }
}

test "the singer is seen to breathe in for just as long as the breath lasts" {
  tab = open_tab("/")
  for letter in ["a", "b"] { tab.press(letter) }
  wait(220ms)
  expect tab.count(css(".draft")) == 0 and tab.count(css(".fountain")) == 2
  wait(400ms)
  expect tab.count(css(".draft")) == 2 and tab.count(css(".fountain")) == 0
  expect tab.count(css(".stage .shut")) == 2
  wait(150ms)
  expect tab.count(css(".draft, .stage .shut")) == 0
}

test "during a breath, B does nothing and three presses wait" {
  set_time_limit(120s)
  tab = open_laughing(14)
  tab.key_up("a")
  tab.press("b")
  wait(500ms)
  for letter in ["b", "s", "d", "b", "f", "g"] { tab.press(letter) }
  expect played().size == 14
  wait(2s)
  expect caption_of(tab).ends_with(" hhhah hee ho heh") and pauses()[13..] == [40, 0, 0]
}

test "a long joke makes the singer gasp however often B is pressed, and then B works" {
  set_time_limit(120s)
  breathe_through_joke("ha".repeat(50), each("0", "40", "100"))
  gasp = played().find_where(it => it.kind == :gasp) else panic("there was no gasp")

  // A breath is allowed while 48 bursts are left, and one that's refused leaves no pause.
  expect pauses()[..3] == [40, 40, 0] and pauses().all(it => it is 0 | 40)
  expect pauses()[gasp] == 40
}

test "B works in a long joke before the gasp, if enough of the laugh is left to use up the air" {
  set_time_limit(120s)
  tab = open_tab("/")
  tab.paste("Your own joke", "ha".repeat(50))
  tab.press("enter")
  wait_for_bursts(tab, 11)
  tab.press("b")
  wait_for_bursts(tab, 12)
  expect played()[11].air == 64
}

test "B can get the singer through a joke that's one character short of long" {
  set_time_limit(120s)
  breathe_through_joke("ha".repeat(49) + "a", "0")
  expect played().all(it => it.kind == :belly)
}

test "after a reload, a take snatches its breaths just where the rehearsal did" {
  set_time_limit(120s)
  tab = open_laughing(14)
  tab.key_up("a")
  tab.press("b")
  wait(950ms)
  for letter in ["b", "s"] { tab.press(letter) }
  wait_for_bursts(tab, 15)
  tab.click("Keep laugh")
  tab.reload()
  tab.press("1")
  wait_for_bursts(tab, 15)
  expect played()[14].breaths.size == 2 and played()[15..] == played()[..15]
}

test "a take that was stored before there were breaths plays as it did" {
  tab = open_tab("/")
  store_take(tab, [stored_beat("ha"), stored_beat("hee", pause: 41, seed: 65)])
  tab.press("1")
  wait_for_bursts(tab, 2)
  expect caption_of(tab) == "HA HEE" and pauses() == [41] and played()[1].air == 93
}

test "B works during a take, which then goes on and loses nothing" {
  set_time_limit(120s)
  (burst, gaps) = each((2, [0, 40, 0, 0, 0, 40]), (6, [0, 0, 0, 0, 0, 80]))
  tab = open_with_a_kept_breath()
  tab.press("1")
  wait_for_bursts(tab, burst)
  tab.press("b")
  wait_for_bursts(tab, 7)
  expect pauses()[7..] == gaps and played()[13].air == 100
}

test "a key that makes a take's pause start again doesn't win its breath twice" {
  set_time_limit(120s)
  tab = open_with_a_kept_breath()
  tab.press("1")
  wait_for_bursts(tab, 6)
  wait(300ms)
  tab.press("g")
  wait_for_bursts(tab, 8)
  expect pauses()[12..] == [40, 40] and played()[13..].map(it => Int(it.air)) == [94, 87]
}
