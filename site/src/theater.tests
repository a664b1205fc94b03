import test_tabs { BrowserTab, becomes_true, css, open_tab, wait }
import ./audience { caption_of, wait_in_steps }
import ./rules/speakers { FakeSpeaker, StallingSpeaker, played, played_words }

with test_tabs, Speaker = FakeSpeaker {}

type Step =
  | tap
  | mash
  | breathe
  | hold_in
  | let_out
  | recast
  | joke
  | keep_and_play
  | shush
  | copy_caption
  | save
  | leave
  | pause
  | calm_down
  | start_over

fn click_if_enabled(tab: BrowserTab, label: Str) {
  if tab.is_enabled(label) { tab.click(label) }
}

fn take_step(tab: BrowserTab, step: Step) {
  match step {
    :tap => tab.press("a")
    :mash => for letter in ["s", "d", "f", "g", "a"] { tab.press(letter) }
    :breathe => tab.press("b")
    :hold_in => tab.type(css("#hold"), "100")
    :let_out => tab.type(css("#hold"), "0")
    :recast => tab.click("The Baron")
    :joke => tab.click("Tell a joke")
    :keep_and_play => {
      click_if_enabled(tab, "Keep laugh")
      tab.press("1")
    }
    :shush => click_if_enabled(tab, "Shush!")
    :copy_caption => click_if_enabled(tab, "Copy caption")
    :save => click_if_enabled(tab, "Save laugh")
    :leave => {
      tab.hide()
      wait(5s)
      tab.show()
    }
    :pause => wait(300ms)
    :calm_down => wait(4s)
    :start_over => click_if_enabled(tab, "Start over")
  }
}

// Each step is tried during a burst, with a breath waiting, between bursts, during a joke or a
// take, and after the fit.
test "whatever's done, the caption is all that's been played since Start over" {
  set_time_limit(120s)
  steps = [
    each(Step.mash, Step.breathe, Step.pause, Step.joke, Step.keep_and_play, Step.calm_down),
    Step.all[each(0..Step.all.size)],
    :tap,
    :pause,
  ]
  tab = open_tab("/")
  tab.set_frame_rate(10)
  tab.press("d")
  var cleared = 0
  for step in steps {
    if step == :start_over { cleared = played().size }
    take_step(tab, step)
    expect caption_of(tab) == played_words()[cleared..].join(" ")
  }
}

test "a long joke ends in gasping, however it's held" {
  set_time_limit(120s)
  tab = open_tab("/")
  tab.set_frame_rate(10)
  tab.type(css("#hold"), each("0", "40", "100"))
  tab.type("Your own joke", "ha".repeat(50))
  tab.press("enter")
  expect becomes_true(30s, () => tab.count(css(".syllable.gasp")) > 0)
}

const stuck = "The sound is stuck."

test "what's pressed during a stall is captioned, counted and copied once it's heard"
    with Speaker = StallingSpeaker([(4s, 7500ms)]) {
  tab = open_tab("/")
  tab.press("a")
  wait(4s)
  tab.press("s")
  tab.press("d")
  wait(950ms)
  expect not tab.is_visible(stuck)
  wait(100ms)
  expect tab.is_visible(stuck)
  wait(950ms)
  expect caption_of(tab) == "HA" and tab.is_visible("1 burst") and tab.is_visible(stuck)
  tab.click("Copy caption")
  expect tab.copied() == "HA"
  tab.click("Save laugh")
  wait(1s)
  expect tab.downloads().map(file => file.body.size - 44) == [11520]

  // The output goes on at 7.5 seconds, and a belly laugh lasts 240 ms.
  wait_in_steps(550ms)
  expect caption_of(tab) == "HA HEE" and not tab.is_visible(stuck)
  wait_in_steps(180ms)
  expect caption_of(tab) == "HA HEE"
  wait_in_steps(60ms)
  expect caption_of(tab) == "HA HEE HO" and tab.is_visible("3 bursts")
  expect played().size == 3
}

test "the message goes when the output plays again, though the next burst is still waiting"
    with Speaker = StallingSpeaker([(50ms, 2s)]) {
  tab = open_tab("/")
  tab.press("a")
  tab.press("s")
  wait(1900ms)
  expect caption_of(tab) == "HA" and tab.is_visible(stuck)
  wait_in_steps(150ms)
  expect caption_of(tab) == "HA" and not tab.is_visible(stuck)
}

test "Start over clears a burst that's stuck, even if nothing has been heard yet"
    with Speaker = StallingSpeaker([(0s, 4s)]) {
  tab = open_tab("/")
  tab.press("a")
  wait(2s)
  expect tab.is_visible(stuck) and tab.is_disabled("Save laugh") and tab.is_disabled("Copy caption")
  tab.click("Start over")
  expect not tab.is_visible(stuck)

  // The next burst has its own second to wait.
  tab.press("d")
  wait(900ms)
  expect not tab.is_visible(stuck)
  wait(200ms)
  expect tab.is_visible(stuck)
  wait_in_steps(1s)
  expect caption_of(tab) == "HO" and not tab.is_visible(stuck)
}

test "a working output is captioned within 50 ms, even if frames come late"
    with Speaker = StallingSpeaker([]) {
  tab = open_tab("/")
  tab.set_frame_rate(4)
  tab.press("a")
  expect caption_of(tab) == ""
  wait_in_steps(50ms)
  expect caption_of(tab) == "HA"
  wait(3s)
  expect not tab.is_visible(stuck)
}

// Tells the shortest joke that's long, and waits until all of its laugh has been heard.
fn hear_out_long_joke(hold: Str) -> BrowserTab {
  tab = open_tab("/")
  tab.set_frame_rate(10)
  tab.type(css("#hold"), hold)
  tab.paste("Your own joke", "ha ".repeat(50))
  tab.press("enter")
  for _ in 0..60 {
    wait(1s)
    if tab.is_visible("50 bursts") { return tab }
  }

  panic("the laugh didn't end")
}

test "a long joke reaches a gasp though the output stalls halfway"
    with Speaker = StallingSpeaker([(4s, 7s)]) {
  set_time_limit(120s)
  expect hear_out_long_joke("40").count(css(".syllable.gasp")) > 0
}

table outages(number: Int) -> List<(Duration, Duration)> {
  0    => [(0s, 4s)]
  1    => [(2s, 3s), (4s, 5s), (6s, 7s), (8s, 9s)]
  else => [(5s, 10s)]
}

test "however the output holds up a long joke, the singer gets no air back but by gasping"
    with Speaker = StallingSpeaker(outages(each(0..3)), admits_it: each(false, true)) {
  set_time_limit(120s)
  tab = hear_out_long_joke(each("40", "100"))
  expect tab.count(css(".syllable.gasp")) > 0
  bursts = played()
  for i in 1..bursts.size {
    expect bursts[i].air < bursts[i - 1].air or bursts[i - 1].kind == :gasp
  }
}
