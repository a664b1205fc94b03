// What's captioned while the output stalls, and when the page says that the sound is stuck.
import test_tabs { open_tab, wait }
import ../audience { caption_of, wait_in_steps }
import ../rules/show { Speaker }
import ../rules/speakers { StallingSpeaker, played }

with test_tabs

const stuck = "The sound is stuck."

test "what's pressed during a stall is captioned, counted and copied once it's heard"
    with Speaker = StallingSpeaker([(4s, 7500ms)]) {
  tab = open_tab("/")
  tab.press("a")
  wait(4s)
  tab.press("s")
  tab.press("d")
  wait(950ms)
  expect not tab.is_visible(stuck)
  wait(100ms)
  expect tab.is_visible(stuck)
  wait(950ms)
  expect caption_of(tab) == "HA" and tab.is_visible("1 burst") and tab.is_visible(stuck)
  tab.click("Copy caption")
  expect tab.copied() == "HA"
  tab.click("Save laugh")
  wait(1s)
  expect tab.downloads().map(file => file.body.size - 44) == [11520]

  // The output goes on at 7.5 seconds, and a belly laugh lasts 240 ms.
  wait_in_steps(550ms)
  expect caption_of(tab) == "HA HEE" and not tab.is_visible(stuck)
  wait_in_steps(180ms)
  expect caption_of(tab) == "HA HEE"
  wait_in_steps(60ms)
  expect caption_of(tab) == "HA HEE HO" and tab.is_visible("3 bursts")
  expect played().size == 3
}

test "the message goes when the output plays again, though the next burst is still waiting"
    with Speaker = StallingSpeaker([(50ms, 2s)]) {
  tab = open_tab("/")
  tab.press("a")
  tab.press("s")
  wait(1900ms)
  expect caption_of(tab) == "HA" and tab.is_visible(stuck)
  wait_in_steps(150ms)
  expect caption_of(tab) == "HA" and not tab.is_visible(stuck)
}

test "Start over clears a burst that's stuck, even if nothing has been heard yet"
    with Speaker = StallingSpeaker([(0s, 4s)]) {
  tab = open_tab("/")
  tab.press("a")
  wait(2s)
  expect tab.is_visible(stuck) and tab.is_disabled("Save laugh") and tab.is_disabled("Copy caption")
  tab.click("Start over")
  expect not tab.is_visible(stuck)

  // The next burst has its own second to wait.
  tab.press("d")
  wait(900ms)
  expect not tab.is_visible(stuck)
  wait(200ms)
  expect tab.is_visible(stuck)
  wait_in_steps(1s)
  expect caption_of(tab) == "HO" and not tab.is_visible(stuck)
}

test "a working output is captioned within 50 ms, even if frames come late"
    with Speaker = StallingSpeaker([]) {
  tab = open_tab("/")
  tab.set_frame_rate(4)
  tab.press("a")
  expect caption_of(tab) == ""
  wait_in_steps(50ms)
  expect caption_of(tab) == "HA"
  wait(3s)
  expect not tab.is_visible(stuck)
}
