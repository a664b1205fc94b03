// That the messages about the sound can be seen.
import test_tabs { css, open_tab, wait }
import ../audience { caption_of, is_in_window, window_sizes }
import ../rules/show { Speaker }
import ../rules/speakers { FakeSpeaker, StallingSpeaker }

with test_tabs

const alert = css(".prompter[role=alert]")

test "a joke that's told in a short window doesn't scroll the stuck sound's message away"
    with Speaker = StallingSpeaker([(4s, 10s)]) {
  set_time_limit(120s)
  tab = open_tab("/")
  tab.resize(760, 360)
  tab.set_frame_rate(12)
  tab.press("a")
  wait(4s)
  tab.click("Tell a joke")
  wait(5s)
  expect caption_of(tab) == "HA" and tab.is_visible("The sound is stuck.")
  expect is_in_window(tab.bounding_box(alert), 760, 360)

  tab.click("Start over")
  wait(3s)
  expect caption_of(tab) == "" and not tab.is_visible("The sound is stuck.")
}

fn expect_alert_in_sight_wherever_the_stage_is() {
  tab = open_tab("/")
  tab.set_frame_rate(12)
  tab.press("a")
  wait(1200ms)
  for (width, height) in window_sizes() {
    tab.resize(width, height)

    // This goes to the top of the page, and then until only the stage's lower half shows.
    tab.scroll_by(css(".stage"), 0.0, -2000.0)
    expect is_in_window(tab.bounding_box(alert), width, height)
    stage = tab.bounding_box(css(".stage"))
    tab.scroll_by(css(".stage"), 0.0, stage.y + stage.height / 2.0)
    expect is_in_window(tab.bounding_box(alert), width, height)
  }
}

test "that the sound is stuck is in sight in every window, however it's scrolled"
    with Speaker = StallingSpeaker([(0s, 1h)]) {
  set_time_limit(120s)
  expect_alert_in_sight_wherever_the_stage_is()
}

test "that the sound is off is in sight in every window, however it's scrolled"
    with Speaker = FakeSpeaker { is_working: false } {
  set_time_limit(120s)
  expect_alert_in_sight_wherever_the_stage_is()
}
