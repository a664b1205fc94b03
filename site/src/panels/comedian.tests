import test_tabs { BrowserTab, becomes_true, css, open_tab, role, wait }
import ../audience { caption_of, window_sizes }
import ../rules/show { Speaker }
import ../rules/speakers { FakeSpeaker, played }

with test_tabs, Speaker = FakeSpeaker {}

test "the laugh waits for the punchline, runs out of breath, and ends by itself" {
  set_time_limit(120s)
  tab = open_tab("/")
  tab.set_frame_rate(12)
  tab.click("Tell a joke")
  wait(1s)
  expect tab.texts(css(".joke")) == ["Why did the singer climb a ladder?"]
  wait(1s)
  expect tab.is_visible("To reach the high notes!") and caption_of(tab) == ""
  expect becomes_true(15s, () => tab.is_disabled("Shush!"))
  expect tab.is_visible("28 bursts") and tab.count(css(".syllable.gasp")) == 2
  expect tab.count(css(".joke")) == 0
}

test "typing a joke fires no syllables, and telling it gives the keys back" {
  tab = open_tab("/")
  tab.type("Your own joke", "a frog fish")
  expect caption_of(tab) == "" and tab.is_visible("Tell my joke")
  tab.press("enter")
  wait(2s)
  tab.press("g")
  expect caption_of(tab) == "HA HO HO HEE HEE hoo" and tab.value("Your own joke") == ""
}

test "Shush stops a joke, before or after its punchline" {
  (delay, caption) = each((500ms, ""), (2900ms, "HA HA"))
  tab = open_tab("/")
  tab.click("Tell a joke")
  wait(delay)
  tab.click("Shush!")
  wait(5s)
  expect caption_of(tab) == caption and tab.count(css(".joke")) == 0
}

test "a second joke replaces the first" {
  tab = open_tab("/")
  tab.click("Tell a joke")
  wait(2900ms)
  tab.type("Your own joke", "  ")
  tab.click("Tell a joke")
  wait(1s)
  expect tab.texts(css(".joke")) == ["What do you call a bear with no teeth?"]
  expect caption_of(tab) == "HA HA"
}

test "a key cuts into a joke's laugh, which then goes on" {
  tab = open_tab("/")
  tab.type("Your own joke", "banana")
  tab.click("Tell my joke")
  wait(800ms)
  tab.press("d")
  wait(2s)
  expect caption_of(tab) == "HA HO HA HA"
}

test "the book starts again after its last joke" {
  tab = open_tab("/")
  for _ in 0..11 { tab.click("Tell a joke") }
  expect tab.texts(css(".joke")) == ["Why did the singer climb a ladder?"]
}

fn is_card_on_stage(tab: BrowserTab) -> Bool {
  (card, stage) = (tab.bounding_box(css(".joke")), tab.bounding_box(css(".stage")))
  card.y >= stage.y and card.y + card.height <= stage.y + stage.height
}

test "the snail's punchline can be read on a phone that's on its side" {
  set_time_limit(120s)
  tab = open_tab("/")
  tab.resize(915, 412)
  for _ in 0..3 { tab.click("Tell a joke") }
  wait(8200ms)
  expect tab.is_visible("“What was THAT all about?”") and is_card_on_stage(tab)
}

fn expect_card_fits_every_window(tab: BrowserTab) {
  for (width, height) in window_sizes() {
    tab.resize(width, height)
    expect is_card_on_stage(tab)
  }
}

test "the book's long jokes fit the stage in every window" {
  set_time_limit(120s)
  tab = open_tab("/")
  for next in book {
    tab.click("Tell a joke")
    if next.setup.size + next.punchline.size < 100 { continue }
    expect becomes_true(20s, () => tab.count(css(".joke strong")) == 1)
    expect_card_fits_every_window(tab)
  }
}

test "the longest joke that can be typed fits the stage in every window, even in capitals" {
  set_time_limit(120s)
  tab = open_tab("/")
  tab.type(
    "Your own joke",
    each(
      "WHAT DO YOU CALL A COW WHO MOWS?".repeat(6) + " MOO MAN",
      "{penguin_setup} {penguin_punchline} WHAT A WARM MORNING!!".upper_ascii(),
    ),
  )
  tab.press("enter")
  expect becomes_true(20s, () => tab.count(css(".joke strong")) == 1)
  expect_card_fits_every_window(tab)
}

const penguin_setup = "A police officer stops a car full of penguins, and tells the driver to take them to the zoo. Next day they're all back, in sunglasses. “They loved the zoo."
const penguin_punchline = "Today it's the beach!”"

test "a pasted joke of 178 characters keeps its ending" {
  set_time_limit(120s)
  tab = open_tab("/")
  tab.set_frame_rate(10)
  tab.paste("Your own joke", "{penguin_setup} {penguin_punchline}")
  tab.click("Tell my joke")
  expect tab.texts(css(".joke")) == [penguin_setup]
  expect becomes_true(10s, () => tab.texts(css(".joke strong")) == [penguin_punchline])
  expect tab.texts(css(".joke")) == ["{penguin_setup} {penguin_punchline}"]
  wait(40s)
  expect tab.is_visible("83 bursts") and tab.is_disabled("Shush!")
}

// The clown is four bytes, and two of the units that a browser counts in.
test "a joke of any length is told whole, or else stays whole in the field" {
  set_time_limit(120s)
  (length, letter, margin) = (each(1, 199, 200, 201, 5000), each("a", "🤡"), each("", " \u{a0}"))
  words = letter.repeat(length)
  tab = open_tab("/")
  tab.paste("Your own joke", margin + words + margin)
  tab.click("Tell my joke")
  wait(10ms)
  if length <= 200 {
    expect tab.texts(css(".joke")) == [words] and tab.value("Your own joke") == ""
  } else {
    expect tab.count(css(".joke")) == 0 and tab.value("Your own joke") == margin + words + margin
  }
}

test "a joke that's too long is refused, and the one that's under way goes on" {
  set_time_limit(120s)
  tab = open_tab("/")
  tab.set_frame_rate(10)
  tab.paste("Your own joke", "  {"a".repeat(200)}  ")
  tab.click("Tell my joke")
  wait(3s)
  tab.paste("Your own joke", "a".repeat(201))
  expect tab.count(css(".refusal")) == 0
  tab.click("Tell my joke")
  expect tab.texts(role(:alert)) == ["That joke is 1 character too long."]
  expect tab.texts(css(".joke")) == ["a".repeat(200)]
  wait(45s)
  expect tab.is_visible("100 bursts") and tab.is_disabled("Shush!")
  expect tab.value("Your own joke") == "a".repeat(201)
}

test "the refusal is in sight, and counts down as the joke is shortened" {
  set_time_limit(120s)
  tab = open_tab("/")
  tab.resize(320, 480)
  tab.paste("Your own joke", "a".repeat(202))
  tab.press("enter")
  expect tab.is_visible("That joke is 2 characters too long.") and tab.is_focused("Your own joke")
  refusal = tab.bounding_box(css(".refusal"))
  expect refusal.y >= 0.0 and refusal.y + refusal.height <= 480.0
  tab.press("backspace")
  expect tab.is_visible("That joke is 1 character too long.")
  tab.press("backspace")
  expect tab.count(css(".refusal")) == 0
  tab.press("enter")
  expect tab.count(css(".joke")) == 1 and tab.value("Your own joke") == ""
}

const cow_question = "Why did the cow cross the road?"

test "a typed joke is timed like the book's" {
  set_time_limit(120s)
  tab = open_tab("/")
  tab.set_frame_rate(12)
  tab.type("Your own joke", "{cow_question} To get to the udder side!")
  tab.press("enter")
  wait(1s)
  expect tab.texts(css(".joke")) == [cow_question]
  wait(1s)
  expect tab.texts(css(".joke strong")) == ["To get to the udder side!"] and caption_of(tab) == ""
  expect becomes_true(15s, () => tab.is_disabled("Shush!"))
  expect tab.is_visible("28 bursts")
  expect caption_of(tab).starts_with("HA HA HEE HEE HEH heh ")
  expect caption_of(tab).ends_with(" WHOOP hee hee hee")
}

test "a typed joke with no sentence end inside it is all punchline, and is shown at once" {
  tab = open_tab("/")
  for words in ["Boo!", "It costs 3.50 now"] {
    tab.type("Your own joke", words)
    tab.press("enter")
    wait(1ms)
    expect tab.texts(css(".joke strong")) == [words]
  }

  tab.type("Your own joke", `He said "Stop!" Nobody did.`)
  tab.press("enter")
  wait(1s)
  expect tab.texts(css(".joke strong")) == ["Nobody did."]
}

test "the book's penguin joke reaches a gasp under the hold that saves the most air" {
  set_time_limit(120s)
  tab = open_tab("/")
  tab.set_frame_rate(10)
  tab.type(css("#hold"), "40")
  for _ in 0..10 { tab.click("Tell a joke") }
  wait(45s)
  expect tab.is_visible("83 bursts") and tab.is_disabled("Shush!")
  expect played().find_where(it => it.kind == :gasp) == 35
}

const cow_punchline = "To get to the moovies!"
const ladder_question = "Why did the singer climb a ladder?"
const tell_button = css(".jokes .primary")

test "a double click or a double tap tells the typed joke, and leaves the book at its start" {
  set_time_limit(240s)
  (is_finger, gap) = each((false, 80ms), (false, 150ms), (false, 300ms), (true, 150ms))
  tab = open_tab("/")
  if is_finger { tab.resize(1024, 768) }
  tab.set_frame_rate(12)
  tab.type("Your own joke", "{cow_question} {cow_punchline}")
  for _ in 0..2 {
    if is_finger { tab.tap(tell_button) } else { tab.click(tell_button) }
    wait(gap)
  }

  expect tab.texts(css(".joke")) == [cow_question]
  wait(2s)
  expect tab.texts(css(".joke strong")) == [cow_punchline]
  expect becomes_true(15s, () => tab.is_disabled("Shush!")) and tab.is_visible("26 bursts")
  tab.click("Tell a joke")
  expect tab.texts(css(".joke")) == [ladder_question]
}

test "soon after a typed joke, Tell a joke steps through the book as quickly as it's pressed" {
  tab = open_tab("/")
  tab.type("Your own joke", "{cow_question} {cow_punchline}")
  tab.click("Tell my joke")
  wait(1500ms)
  tab.click("Tell a joke")
  wait(150ms)
  expect tab.texts(css(".joke")) == [ladder_question]
  tab.click("Tell a joke")
  expect tab.texts(css(".joke")) == ["What do you call a bear with no teeth?"]
}

type Gap = Int where 1 <= it <= 12
data Press { tenths_later: Gap, types_first: Bool, by_enter: Bool }
type Presses = List<Press> where it.size <= 8

test "the book never replaces a typed joke in its first second, and otherwise steps on" (
  presses: Presses,
) {
  set_time_limit(120s)
  tab = open_tab("/")
  tab.set_frame_rate(4)
  var typed_at: Moment? = none, from_book = 0, setup = ""
  for i, press in presses {
    // The odd millisecond keeps a press off the very end of the second.
    wait(100ms * press.tenths_later + 1ms)
    if press.types_first {
      setup = "Have you heard my joke number {i}, which takes a while to set up?"
      tab.paste("Your own joke", "{setup} No!")
      typed_at = Clock.now()
    } else if not (typed_at is some(time) and Clock.now() - time < 1s) {
      setup = book[from_book].setup
      from_book += 1
    }

    if press.by_enter { tab.press_in("Your own joke", "enter") } else { tab.click(tell_button) }
    expect tab.texts(css(".joke")) == [setup] and tab.is_focused(css(".stage"))
  }
}

// Telling a joke scrolls to the stage, which can bring any other control under the pointer.
test "in every window, a second click in the same place changes nothing" {
  set_time_limit(300s)
  tab = open_tab("/")
  tab.set_frame_rate(4)
  tab.press("a")
  for _ in 0..8 { tab.click("Keep laugh") }
  wait(4s)
  for (width, height) in [(320, 480), (390, 664), (568, 320), (700, 900), (915, 412), (1024, 768)] {
    tab.resize(width, height)
    for room_below in [10.0, 60.0, 130.0, 250.0] {
      tab.paste("Your own joke", "{cow_question} {cow_punchline}")
      box = tab.bounding_box(tell_button)
      tab.scroll_by(css(".jokes"), 0.0, box.y + box.height + room_below - F64(height))
      tab.point_at(tell_button, box.width - 10.0, box.height / 2.0)
      var screens = List<Text>()
      for _ in 0..2 {
        tab.pointer_down()
        tab.pointer_up()
        wait(400ms)
        screens.push(tab.texts(css(".joke, .syllable, .cue, dialog")).join(" | "))
      }

      expect screens[0].starts_with(cow_question) and screens[1] == screens[0]
      expect tab.is_focused(css(".stage"))
    }
  }
}

test "the button has a stand-in just where the style sheet puts it below the stage" {
  set_time_limit(120s)
  tab = open_tab("/")
  tab.set_frame_rate(4)
  for width in [568, 860, 861, 1280] {
    tab.resize(width, 800)
    stage_box = tab.bounding_box(css(".stage"))
    is_below = tab.bounding_box(tell_button).y > stage_box.y + stage_box.height
    tab.paste("Your own joke", cow_question)
    tab.press("enter")
    expect tab.count(css(".stand-in")) == if is_below { 1 } else { 0 }
  }
}

test "with reduced motion, the snail's card leaves a small stage once it's been read" {
  set_time_limit(300s)
  tab = open_tab("/")
  tab.resize(320, 480)
  tab.set_reduced_motion(true)
  tab.set_frame_rate(4)
  for _ in 0..3 { tab.click("Tell a joke") }
  expect becomes_true(10s, () => tab.count(css(".joke strong")) == 1)
  wait(3500ms)
  expect tab.is_visible(css(".joke"))
  wait(900ms)
  expect not tab.is_visible(css(".joke"))
}

// In these windows, the card covers the singer.
fn is_stage_small(width: Int, height: Int) -> Bool {
  width <= 860 or height <= 520 or (width <= 1100 and height <= 600)
}

test "each joke's card leaves a small stage and stays on a large one, with or without motion" {
  set_time_limit(300s)
  tab = open_tab("/")
  tab.set_reduced_motion(each(false, true))
  tab.set_frame_rate(4)
  for letters in ["ha", "ho"] {
    tab.paste("Your own joke", letters.repeat(25))
    tab.press("enter")
    for (time, is_read) in [(3500ms, false), (500ms, true)] {
      wait(time)
      for (width, height) in window_sizes() + [(1100, 600), (1100, 601)] {
        tab.resize(width, height)
        expect tab.is_visible(css(".joke")) == not (is_read and is_stage_small(width, height))
      }
    }
  }
}

const goat_joke = "my uncle once went to the shop to buy a hat for his goat but the goat ate the hat and then the bag and then the bill and then the shop and so now my uncle does his shopping in the goat"

test "a long punchline stays on a phone until it's been read, and on a laptop for the whole laugh" {
  set_time_limit(300s)
  (width, height, is_reduced) = each((390, 664, false), (390, 664, true), (1280, 800, false))
  tab = open_tab("/")
  tab.resize(width, height)
  tab.set_reduced_motion(is_reduced)
  tab.set_frame_rate(10)
  tab.paste("Your own joke", goat_joke)
  tab.press("enter")
  wait(1s)
  expect caption_of(tab).starts_with("HA")
  wait(9100ms)
  expect tab.is_visible(css(".joke.staying"))
  wait(900ms)
  expect tab.is_visible(css(".joke")) == (width == 1280)
  if width == 1280 {
    expect becomes_true(30s, () => tab.is_visible("83 bursts")) and tab.is_visible(css(".joke"))
    wait(1s)
    expect tab.is_visible("83 bursts") and tab.count(css(".joke")) == 0
  }
}

test "a card stays for 55 ms a character of its punchline or 3.5 seconds, whatever its setup" {
  set_time_limit(120s)
  (length, ms) = each((30, 3500), (63, 3500), (70, 3850), (120, 6600), (180, 9900))
  (setup, letter) = each(("", "a"), ("Guess what, Gran?", "🤡"))
  tab = open_tab("/")
  tab.resize(390, 664)
  tab.set_frame_rate(2)
  tab.paste("Your own joke", "{setup} {letter.repeat(length)}")
  tab.press("enter")
  wait(55ms * setup.size + Duration.from_ms(ms - 10))
  expect tab.texts(css(".staying strong")) == [letter.repeat(length)]
  wait(420ms)
  expect not tab.is_visible(css(".joke")) and tab.is_enabled("Shush!")
}
