import test_tabs { becomes_true, css, open_tab, wait }
import ../audience { caption_of, hold_key, wait_for_bursts }
import ../rules/show { Speaker }
import ../rules/speakers { FakeSpeaker }

with test_tabs, Speaker = FakeSpeaker {}

test "the advice follows the laugh" {
  (hold, time, line) = each(
    ("0", 100ms, "Now point to the right, and hold it in."),
    ("0", 3s, "Out of air! Press B to breathe."),
    ("100", 100ms, "Holding it in builds pressure…"),
    ("100", 900ms, "It's going to blow!"),
  )

  tab = open_tab("/")
  tab.type(css("#hold"), hold)
  hold_key(tab, "a", time)
  expect tab.texts(css(".prompter")) == [line]
  wait(4s)
  expect tab.is_visible("Keys make the laugh. The pointer pulls the strings.")
}

test "the advice follows the pressure as it leaks out" {
  set_time_limit(120s)
  tab = open_tab("/")
  tab.type(css("#hold"), "100")
  tab.key_down("a")
  wait_for_bursts(tab, 3)
  tab.key_up("a")
  tab.type(css("#hold"), "0")
  expect tab.texts(css(".reading span"))[..2] == ["92", "39"]
  expect tab.texts(css(".prompter")) == ["Phew! The pressure is leaking out."]

  tab.key_down("a")
  wait_for_bursts(tab, 7)
  expect caption_of(tab) == "HMPH mmf mmf hya hya hya HA"
  expect tab.texts(css(".reading span"))[..2] == ["72", "0"]
  expect tab.texts(css(".prompter")) == ["Now point to the right, and hold it in."]
}

const key_advice = "Out of air! Press B to breathe."
const shush_advice = "Out of air! Press Shush! to breathe."

test "a singer who's wheezing at a joke is told to press Shush, which works" {
  tab = open_tab("/")
  tab.set_frame_rate(12)
  tab.type("Your own joke", "Why did the cow cross the road? To get to the udder side!")
  tab.press("enter")
  expect becomes_true(10s, () => tab.count(css(".syllable.wheeze")) > 0)
  expect tab.texts(css(".prompter")) == [shush_advice]
  tab.click("Shush!")
  expect tab.texts(css(".prompter")) == [key_advice]
  wait(3s)
  expect tab.is_visible("Air: 100")
}

// The joke earns 13 bursts, and the last two are wheezes. The key is held from 1 second on.
test "the advice names Shush for just as long as a joke drives the laugh" {
  set_time_limit(120s)
  is_key_held = each(false, true)
  tab = open_tab("/")
  tab.type("Your own joke", "ha".repeat(13))
  tab.press("enter")
  wait(1s)
  if is_key_held { tab.key_down("d") }
  var seen = Set<Text>()
  for _ in 0..120 {
    wait(50ms)
    line = tab.texts(css(".prompter"))[0]
    if not line.starts_with("Out of air!") { continue }

    // The joke would go on if the key were let go.
    expect line == if is_key_held or tab.is_enabled("Shush!") { shush_advice } else { key_advice }
    seen.add(line)
  }

  expect seen.size == if is_key_held { 1 } else { 2 }
}

test "a key that's held after a joke's laugh, or before it, gets the advice to press B" {
  tab = open_tab("/")
  tab.set_frame_rate(12)
  tab.type("Your own joke", "Oh")
  tab.press("enter")
  wait(800ms)
  tab.key_down("a")
  expect becomes_true(5s, () => tab.count(css(".syllable.wheeze")) > 0)
  expect tab.texts(css(".prompter")) == [key_advice]
  tab.click("Tell a joke")
  expect tab.texts(css(".prompter")) == [key_advice]
}
