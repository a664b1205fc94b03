import test_tabs { BrowserTab, becomes_true, css, open_tab, wait }
import ./audience { caption_of }
import ./rules/speakers { FakeSpeaker, played, played_words }

with test_tabs, Speaker = FakeSpeaker {}

type Step =
  | tap
  | mash
  | breathe
  | hold_in
  | let_out
  | recast
  | joke
  | keep_and_play
  | shush
  | copy_caption
  | save
  | leave
  | pause
  | calm_down
  | start_over

fn click_if_enabled(tab: BrowserTab, label: Str) {
  if tab.is_enabled(label) { tab.click(label) }
}

fn take_step(tab: BrowserTab, step: Step) {
  match step {
    :tap => tab.press("a")
    :mash => for letter in ["s", "d", "f", "g", "a"] { tab.press(letter) }
    :breathe => tab.press("b")
    :hold_in => tab.type(css("#hold"), "100")
    :let_out => tab.type(css("#hold"), "0")
    :recast => tab.click("The Baron")
    :joke => tab.click("Tell a joke")
    :keep_and_play => {
      click_if_enabled(tab, "Keep laugh")
      tab.press("1")
    }
    :shush => click_if_enabled(tab, "Shush!")
    :copy_caption => click_if_enabled(tab, "Copy caption")
    :save => click_if_enabled(tab, "Save laugh")
    :leave => {
      tab.hide()
      wait(5s)
      tab.show()
    }
    :pause => wait(300ms)
    :calm_down => wait(4s)
    :start_over => click_if_enabled(tab, "Start over")
  }
}

// Each step is tried during a burst, with a breath waiting, between bursts, during a joke or a
// take, and after the fit.
test "whatever's done, the caption is all that's been played since Start over" {
  set_time_limit(120s)
  steps = [
    each(Step.mash, Step.breathe, Step.pause, Step.joke, Step.keep_and_play, Step.calm_down),
    Step.all[each(0..Step.all.size)],
    :tap,
    :pause,
  ]
  tab = open_tab("/")
  tab.set_frame_rate(10)
  tab.press("d")
  var cleared = 0
  for step in steps {
    if step == :start_over { cleared = played().size }
    take_step(tab, step)
    expect caption_of(tab) == played_words()[cleared..].join(" ")
  }
}

test "a long joke ends in gasping, however it's held" {
  set_time_limit(120s)
  tab = open_tab("/")
  tab.set_frame_rate(10)
  tab.type(css("#hold"), each("0", "40", "100"))
  tab.type("Your own joke", "ha".repeat(50))
  tab.press("enter")
  expect becomes_true(30s, () => tab.count(css(".syllable.gasp")) > 0)
}
