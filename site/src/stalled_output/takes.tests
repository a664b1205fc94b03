// A take keeps its timing and gets no air while the output holds it up.
import test_tabs { css, open_tab, wait }
import ../audience {
  caption_of, hold_key, open_with_a_kept_breath, takes_of, wait_for_bursts, wait_in_steps,
}
import ../rules/show { Speaker }
import ../rules/speakers { StallingSpeaker, played }

with test_tabs

test "only what has been heard is kept" with Speaker = StallingSpeaker([(100ms, 1h)]) {
  tab = open_tab("/")
  tab.press("a")
  tab.press("s")
  wait(1s)
  tab.click("Keep laugh")
  expect played().size == 2 and takes_of(tab) == ["1 HA"]
}

// The take starts at 45 seconds, and its 10th burst 1.6 seconds later.
test "a long joke's take comes out the same though the output stalls, and advises Shush"
    with Speaker = StallingSpeaker([(46680ms, 49680ms)]) {
  set_time_limit(300s)
  tab = open_tab("/")
  tab.set_frame_rate(10)
  tab.type(css("#hold"), "40")
  for _ in 0..10 { tab.click("Tell a joke") }
  wait(45s)
  rehearsal = caption_of(tab)
  tab.click("Keep laugh")
  tab.click("Start over")
  tab.type(css("#hold"), "0")
  tab.press("1")
  wait(4s)
  expect tab.is_visible("10 bursts") and tab.is_visible("The sound is stuck.")
  wait_for_bursts(tab, 35)
  expect tab.count(css(".syllable.wheeze")) > 0
  expect tab.is_visible("Out of air! Press Shush! to breathe.") and tab.count(css(".joke")) == 0
  wait_in_steps(25s, step: 1s)
  expect tab.is_visible("83 bursts") and caption_of(tab) == rehearsal
  expect played()[83..].find_where(it => it.kind == :gasp) == 35
}

// The take starts at 5 seconds. Its bursts last 0.24 seconds, and its pauses about half a second.
table outage(number: Int) -> (Duration, Duration) {
  0    => (4900ms, 8s)
  1    => (5100ms, 8s)
  2    => (5500ms, 8s)
  else => (6600ms, 9s)
}

test "however the output holds up a take, the singer gets just the air that its pauses give"
    with Speaker = StallingSpeaker([outage(each(0..4))], admits_it: each(false, true)) {
  set_time_limit(120s)
  tab = open_tab("/")
  tab.set_frame_rate(10)
  for _ in 0..5 {
    tab.press("a")
    wait(700ms)
  }

  tab.click("Keep laugh")
  tab.click("Start over")
  wait(1500ms)
  tab.press("1")
  wait_in_steps(8s, step: 1s)
  expect tab.is_visible("5 bursts") and played()[5..] == played()[..5]
}

test "a tired singer doesn't rest while a take waits for the sound to come on"
    with Speaker = StallingSpeaker([(1200ms, 5s)], admits_it: true) {
  set_time_limit(120s)
  tab = open_tab("/")
  hold_key(tab, "a", 1100ms)
  tab.click("Keep laugh")
  wait(150ms)
  tab.press("1")
  wait(3s)
  expect tab.is_visible("Air: 60") and tab.is_visible("5 bursts")
  wait_for_bursts(tab, 6)
  expect played()[5].air == 60
}

test "Start over stops a take that has yet to make a sound"
    with Speaker = StallingSpeaker([(1s, 3s)], admits_it: true) {
  tab = open_tab("/")
  tab.press("a")
  wait(100ms)
  tab.click("Keep laugh")
  tab.click("Start over")
  wait(1s)
  tab.press("1")
  tab.click("Start over")
  wait(3s)
  expect played().size == 1 and takes_of(tab) == ["1 HA"]
}

test "a pause isn't used up while the burst before it is stuck"
    with Speaker = StallingSpeaker([(2s, 6s)]) {
  set_time_limit(120s)
  tab = open_tab("/")
  tab.press("a")
  wait(1240ms)
  tab.press("s")
  wait(100ms)
  tab.click("Keep laugh")
  tab.click("Start over")
  wait(1s)
  tab.press("1")
  wait(3660ms)
  wait_in_steps(900ms, step: 100ms)
  expect caption_of(tab) == "HA"
  wait_for_bursts(tab, 2)
}

// The take starts at 3 seconds. Its sixth burst sounds from 4.2 seconds, and its breath from 4.38.
test "however the output holds up a take's breath, the take comes out the same"
    with Speaker =
      StallingSpeaker([(each(4100ms, 4300ms, 4600ms), 7s)], admits_it: each(false, true)) {
  set_time_limit(120s)
  opened = Clock.now()
  tab = open_with_a_kept_breath()
  wait(3s - (Clock.now() - opened))
  tab.press("1")
  wait_for_bursts(tab, 7)
  expect played()[7..] == played()[..7]
}
