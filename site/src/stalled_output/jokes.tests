// A joke's singer gets no air while the output holds the laugh up.
import test_tabs { BrowserTab, css, open_tab, wait }
import ../audience { breathe_through_joke }
import ../rules/show { Speaker }
import ../rules/speakers { StallingSpeaker, played }

with test_tabs

// Tells the shortest joke that's long, and waits until all of its laugh has been heard.
fn hear_out_long_joke(hold: Str) -> BrowserTab {
  tab = open_tab("/")
  tab.set_frame_rate(10)
  tab.type(css("#hold"), hold)
  tab.paste("Your own joke", "ha ".repeat(50))
  tab.press("enter")
  for _ in 0..60 {
    wait(1s)
    if tab.is_visible("50 bursts") { return tab }
  }

  panic("the laugh didn't end")
}

test "a long joke reaches a gasp though the output stalls halfway"
    with Speaker = StallingSpeaker([(4s, 7s)]) {
  set_time_limit(120s)
  expect hear_out_long_joke("40").count(css(".syllable.gasp")) > 0
}

table outages(number: Int) -> List<(Duration, Duration)> {
  0    => [(0s, 4s)]
  1    => [(2s, 3s), (4s, 5s), (6s, 7s), (8s, 9s)]
  else => [(5s, 10s)]
}

test "however the output holds up a long joke, the singer gets no air back but by gasping"
    with Speaker = StallingSpeaker(outages(each(0..3)), admits_it: each(false, true)) {
  set_time_limit(120s)
  tab = hear_out_long_joke(each("40", "100"))
  expect tab.count(css(".syllable.gasp")) > 0
  bursts = played()
  for i in 1..bursts.size {
    expect bursts[i].air < bursts[i - 1].air or bursts[i - 1].kind == :gasp
  }
}

test "a joke's singer doesn't rest while a breath waits for the output"
    with Speaker = StallingSpeaker([(each(0s, 3s), 7s)], admits_it: each(false, true)) {
  set_time_limit(240s)
  breathe_through_joke("ha".repeat(50), "40")
  gasp = played().find_where(it => it.kind == :gasp) else panic("there was no gasp")
  expect every i in 2..gasp { played()[i + 1].air < played()[i].air }
}
