import test_tabs { becomes_true, css, open_tab, role, wait }
import ../audience { caption_of, hold_key, is_in_window, wait_for_bursts, window_sizes }
import ../rules/show { Speaker }
import ../rules/speakers { FakeSpeaker, ReluctantSpeaker, StallingSpeaker }

test "the advice follows the laugh" with test_tabs, Speaker = FakeSpeaker {} {
  (hold, time, line) = each(
    ("0", 100ms, "Now point to the right, and hold it in."),
    ("0", 3s, "Out of air! Press B to breathe."),
    ("100", 100ms, "Holding it in builds pressure…"),
    ("100", 900ms, "It's going to blow!"),
  )

  tab = open_tab("/")
  tab.type(css("#hold"), hold)
  hold_key(tab, "a", time)
  expect tab.texts(css(".prompter")) == [line]
  wait(4s)
  expect tab.is_visible("Keys make the laugh. The pointer pulls the strings.")
}

test "the advice follows the pressure as it leaks out" with test_tabs, Speaker = FakeSpeaker {} {
  set_time_limit(120s)
  tab = open_tab("/")
  tab.type(css("#hold"), "100")
  tab.key_down("a")
  wait_for_bursts(tab, 3)
  tab.key_up("a")
  tab.type(css("#hold"), "0")
  expect tab.texts(css(".reading span"))[..2] == ["92", "39"]
  expect tab.texts(css(".prompter")) == ["Phew! The pressure is leaking out."]

  tab.key_down("a")
  wait_for_bursts(tab, 7)
  expect caption_of(tab) == "HMPH mmf mmf hya hya hya HA"
  expect tab.texts(css(".reading span"))[..2] == ["72", "0"]
  expect tab.texts(css(".prompter")) == ["Now point to the right, and hold it in."]
}

const key_advice = "Out of air! Press B to breathe."
const shush_advice = "Out of air! Press Shush! to breathe."

test "a singer who's wheezing at a joke is told to press Shush, which works"
    with test_tabs, Speaker = FakeSpeaker {} {
  tab = open_tab("/")
  tab.set_frame_rate(12)
  tab.type("Your own joke", "Why did the cow cross the road? To get to the udder side!")
  tab.press("enter")
  expect becomes_true(10s, () => tab.count(css(".syllable.wheeze")) > 0)
  expect tab.texts(css(".prompter")) == [shush_advice]
  tab.click("Shush!")
  expect tab.texts(css(".prompter")) == [key_advice]
  wait(3s)
  expect tab.is_visible("Air: 100")
}

// The joke earns 13 bursts, and the last two are wheezes. The key is held from 1 second on.
test "the advice names Shush for just as long as a joke drives the laugh"
    with test_tabs, Speaker = FakeSpeaker {} {
  set_time_limit(120s)
  is_key_held = each(false, true)
  tab = open_tab("/")
  tab.type("Your own joke", "ha".repeat(13))
  tab.press("enter")
  wait(1s)
  if is_key_held { tab.key_down("d") }
  var seen = Set<Text>()
  for _ in 0..120 {
    wait(50ms)
    line = tab.texts(css(".prompter"))[0]
    if not line.starts_with("Out of air!") { continue }

    // The joke would go on if the key were let go.
    expect line == if is_key_held or tab.is_enabled("Shush!") { shush_advice } else { key_advice }
    seen.add(line)
  }

  expect seen.size == if is_key_held { 1 } else { 2 }
}

test "a key that's held after a joke's laugh, or before it, gets the advice to press B"
    with test_tabs, Speaker = FakeSpeaker {} {
  tab = open_tab("/")
  tab.set_frame_rate(12)
  tab.type("Your own joke", "Oh")
  tab.press("enter")
  wait(800ms)
  tab.key_down("a")
  expect becomes_true(5s, () => tab.count(css(".syllable.wheeze")) > 0)
  expect tab.texts(css(".prompter")) == [key_advice]
  tab.click("Tell a joke")
  expect tab.texts(css(".prompter")) == [key_advice]
}

test "while the sound is off the page says so, and captions nothing"
    with test_tabs, Speaker = ReluctantSpeaker {} {
  tab = open_tab("/")
  tab.press("a")
  wait(1s)
  expect caption_of(tab) == "" and tab.has_text(role(:alert), "sound off")
  tab.press("s")
  wait(1s)
  expect caption_of(tab) == "HA HEE" and tab.count(css(".prompter[role=alert]")) == 0
}

test "lifting a pointer tries the sound again" with test_tabs, Speaker = ReluctantSpeaker {} {
  tab = open_tab("/")
  tab.click(role(:button, "ha"))
  wait(100ms)
  expect caption_of(tab) == "HA"
}

test "a joke switches the sound on" with test_tabs, Speaker = ReluctantSpeaker { attempts: 1 } {
  tab = open_tab("/")
  tab.type("Your own joke", "oh")
  tab.click("Tell my joke")
  wait(1s)
  expect caption_of(tab) == "HO"
}

const alert = css(".prompter[role=alert]")

test "a joke that's told in a short window doesn't scroll the stuck sound's message away"
    with test_tabs, Speaker = StallingSpeaker([(4s, 10s)]) {
  set_time_limit(120s)
  tab = open_tab("/")
  tab.resize(760, 360)
  tab.set_frame_rate(12)
  tab.press("a")
  wait(4s)
  tab.click("Tell a joke")
  wait(5s)
  expect caption_of(tab) == "HA" and tab.is_visible("The sound is stuck.")
  expect is_in_window(tab.bounding_box(alert), 760, 360)

  tab.click("Start over")
  wait(3s)
  expect caption_of(tab) == "" and not tab.is_visible("The sound is stuck.")
}

fn expect_alert_in_sight_wherever_the_stage_is() {
  tab = open_tab("/")
  tab.set_frame_rate(12)
  tab.press("a")
  wait(1200ms)
  for (width, height) in window_sizes() {
    tab.resize(width, height)

    // This goes to the top of the page, and then until only the stage's lower half shows.
    tab.scroll_by(css(".stage"), 0.0, -2000.0)
    expect is_in_window(tab.bounding_box(alert), width, height)
    stage = tab.bounding_box(css(".stage"))
    tab.scroll_by(css(".stage"), 0.0, stage.y + stage.height / 2.0)
    expect is_in_window(tab.bounding_box(alert), width, height)
  }
}

test "that the sound is stuck is in sight in every window, however it's scrolled"
    with test_tabs, Speaker = StallingSpeaker([(0s, 1h)]) {
  set_time_limit(120s)
  expect_alert_in_sight_wherever_the_stage_is()
}

test "that the sound is off is in sight in every window, however it's scrolled"
    with test_tabs, Speaker = FakeSpeaker { is_working: false } {
  set_time_limit(120s)
  expect_alert_in_sight_wherever_the_stage_is()
}
