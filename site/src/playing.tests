// How a take is played. Keeping one is tested in panels/takes.tests, and one that the output
// holds up in stalled_output/.
import test_tabs { BrowserTab, css, open_tab, wait }
import ./audience { caption_of, hold_key, measure, takes_of, wait_for_bursts, window_sizes }
import ./rules/burst { Strings }
import ./rules/show { Speaker }
import ./rules/speakers { FakeSpeaker, played }
import ./voice/synth { render }

with test_tabs, Speaker = FakeSpeaker {}

// Take 1 is "HA HEE HO HEH HOO", with no pauses.
fn open_with_five_vowels() -> BrowserTab {
  tab = open_tab("/")
  tab.type("Your own joke", "ha hi ho he hu")
  tab.press("enter")
  wait(2s)
  tab.click("Keep laugh")
  tab.click("Start over")
  tab
}

// Take 1 is the Baron's "HA", a second of silence, and Little Pip's "HEE". The Diva is on stage.
fn open_with_a_pause() -> BrowserTab {
  tab = open_tab("/")
  tab.click("The Baron")
  tab.press("a")
  wait(1250ms)
  tab.click("Little Pip")
  tab.press("s")
  tab.click("Keep laugh")
  tab.click("Start over")
  tab.click("The Diva")
  tab
}

test "after a reload, a take saves as the very same file" {
  set_time_limit(120s)
  tab = open_tab("/")
  tab.press("a")
  wait(1240ms)
  tab.press("s")
  wait(100ms)
  tab.press("d")
  wait(500ms)
  tab.click("Save laugh")
  tab.click("Keep laugh")
  wait(1s)
  tab.reload()
  expect caption_of(tab) == "" and takes_of(tab) == ["1 HA HEE HO"]
  fresh = tab.screen()
  tab.press("2")
  wait(1s)
  expect tab.screen() == fresh

  tab.press("1")
  wait_for_bursts(tab, 3)
  expect caption_of(tab) == "HA HEE HO" and tab.is_visible("Air: 84")
  tab.click("Save laugh")
  wait(1s)
  expect tab.downloads() is [before, after] and before.body == after.body
}

test "a tired singer wheezes through a take, and a rested one doesn't" {
  set_time_limit(120s)
  tab = open_with_five_vowels()
  tab.key_down("a")
  wait_for_bursts(tab, 11)
  expect tab.is_visible("Air: 24")
  tab.key_up("a")
  tab.press("1")
  wait_for_bursts(tab, 16)
  expect caption_of(tab).ends_with(" ha hhhah hhhee hhhoh HEHHH hoo")
  wait(3200ms)
  tab.press("1")
  wait(2s)
  expect caption_of(tab).ends_with(" HEHHH hoo HA HEE HO HEH HOO")
}

test "a key cuts into a take, Shush stops one, and one stops a joke" {
  set_time_limit(120s)
  tab = open_with_five_vowels()
  tab.press("1")
  wait(100ms)
  tab.press("g")
  wait(2s)
  expect caption_of(tab) == "HA HOO HEE HO HEH hoo"

  tab.click("Start over")
  tab.press("1")
  wait(350ms)
  tab.click("Shush!")
  wait(2s)
  expect caption_of(tab) == "HA HEE" and Speaker.silence.calls.size == 2

  tab.click("Start over")
  tab.click("Tell a joke")
  wait(1s)
  expect tab.count(css(".joke")) == 1
  tab.press("1")
  expect tab.count(css(".joke")) == 0
  wait(5s)
  expect caption_of(tab) == "HA HEE HO HEH HOO"
}

test "a take's button plays it, and says so until its last burst has ended" {
  set_time_limit(120s)
  tab = open_with_five_vowels()
  tab.click("1 HA HEE HO")
  wait(1100ms)
  expect tab.is_visible("5 bursts") and takes_of(tab) == ["1 HA HEE HO playing"]
  expect tab.is_enabled("Shush!")
  wait(200ms)
  expect takes_of(tab) == ["1 HA HEE HO"] and tab.is_disabled("Shush!")
}

test "pressing a take's key again restarts it, but holding it doesn't" {
  set_time_limit(120s)
  tab = open_with_five_vowels()
  tab.press("1")
  wait(350ms)
  tab.key_down("1")
  for _ in 0..20 {
    wait(100ms)
    tab.key_repeat("1")
  }

  expect caption_of(tab) == "HA HEE HA HEE HO heh hoo"
}

test "an empty place, a digit in a field and a refused joke leave a take playing" {
  set_time_limit(120s)
  tab = open_with_five_vowels()
  tab.press("1")
  wait(350ms)
  for key in ["2", "0", "ctrl+1", "alt+1"] { tab.press(key) }
  tab.press_in("Your own joke", "1")
  expect tab.value("Your own joke") == "1"
  tab.paste("Your own joke", "a".repeat(201))
  tab.click("Tell my joke")
  wait(2s)
  expect caption_of(tab) == "HA HEE HO HEH HOO"
}

test "a joke or Start over stops a take" {
  set_time_limit(120s)
  (button, caption) = each(("Tell a joke", "HA HEE"), ("Start over", ""))
  tab = open_with_five_vowels()
  tab.press("1")
  wait(350ms)
  tab.click(button)
  wait(2s)
  expect caption_of(tab) == caption and takes_of(tab) == ["1 HA HEE HO"]
}

test "a held key has the voice with the player's strings, and the take's pause then starts again" {
  set_time_limit(120s)
  tab = open_with_a_pause()
  tab.press("1")
  wait(900ms)
  hold_key(tab, "g", 600ms)
  wait(2s)
  expect caption_of(tab) == "HA HOO HOO HOO HEE"
  expect played()[2..].map(it => it.strings.singer) == [:baron, :diva, :diva, :diva, :pip]
  expect played()[6].starts_at - played()[5].starts_at == played()[1].starts_at
}

// To save time, the fit of 201 bursts goes on from the one of 200.
test "a take of 200 bursts plays them all, and a fit of 201 isn't kept" {
  set_time_limit(600s)
  tab = open_tab("/")
  tab.set_frame_rate(10)
  tab.key_down("a")
  wait(83s)
  wait_for_bursts(tab, 200)
  tab.click("Keep laugh")
  wait_for_bursts(tab, 201)
  tab.key_up("a")
  tab.click("Keep laugh")
  expect tab.is_visible("That laugh is too long. A take can have 200 bursts at most.")
  expect takes_of(tab) == ["1 HA HA HA"]

  tab.click("Start over")
  tab.press("1")
  wait(90s)
  expect tab.is_visible("200 bursts") and played()[201..] == played()[..200]
}

fn is_on_stage(tab: BrowserTab, singer: Str) -> Bool { tab.count(css(".puppet.{singer}")) == 1 }

test "a take has its own singer, pitch and hold, and leaves the player's alone" {
  set_time_limit(120s)
  twelve = "HMPH mmf mmf mmf mmf sngk sngk PFEEE HEE hee hee hm"
  tab = open_tab("/")
  tab.click("The Baron")
  tab.type(css("#pitch"), "80")
  tab.type(css("#hold"), "100")
  hold_key(tab, "s", 2600ms)
  expect caption_of(tab) == twelve
  tab.click("Keep laugh")
  tab.click("Start over")
  tab.click("Little Pip")
  tab.type(css("#pitch"), "20")
  tab.type(css("#hold"), "0")

  tab.press("1")
  expect is_on_stage(tab, "baron") and tab.is_visible("Holding it in builds pressure…")
  wait(5800ms)
  expect caption_of(tab) == twelve and is_on_stage(tab, "pip")
  expect played()[12..].all(it => it.strings == Strings { singer: :baron, pitch: 80, hold: 100 })
  tab.press("a")
  expect caption_of(tab) == "{twelve} HA"
  expect played()[24].strings == Strings { singer: :pip, pitch: 20, hold: 0 }
}

test "the stage shows whoever has the voice, and a take's singer through its pauses" {
  set_time_limit(120s)
  tab = open_with_a_pause()
  tab.press("1")
  wait(600ms)
  expect is_on_stage(tab, "baron") and tab.texts(css("[aria-pressed=true]")) == ["The Diva"]
  tab.press("g")
  expect is_on_stage(tab, "diva")
  wait(600ms)
  expect is_on_stage(tab, "baron")

  // Shush doesn't cut the burst short, so its singer stays to finish it.
  wait_for_bursts(tab, 3)
  tab.click("Shush!")
  expect is_on_stage(tab, "pip")
  wait(300ms)
  expect is_on_stage(tab, "diva")
}

// The neck stretches with the pitch. It's rounded, since a pose is eased and never quite arrives.
fn neck_of(tab: BrowserTab) -> F64 { measure(tab, css(".puppet .neck"), "y").round() }

test "the pointer moves neither a take's voice nor its face" {
  set_time_limit(120s)
  tab = open_with_a_pause()
  neck = neck_of(tab)
  tab.press("1")
  tab.point_at(css(".stage"), 500.0, 20.0)
  wait(1100ms)
  expect neck_of(tab) == neck
  wait(1s)
  expect played()[2..].map(it => it.strings) == played()[..2].map(it => it.strings)
  expect neck_of(tab) != neck
}

test "playing a take brings the stage into sight in every window" {
  set_time_limit(240s)
  tab = open_tab("/")
  tab.press("a")
  for _ in 0..9 { tab.click("Keep laugh") }
  for (width, height) in window_sizes() {
    tab.resize(width, height)
    expect not tab.overflows_horizontally(css("html"))
    tab.scroll_by(css(".keys"), 0.0, 2000.0)
    if height % 40 == 0 { tab.press("9") } else { tab.click(css(".take:last-child .cue")) }
    stage = tab.bounding_box(css(".stage"))
    expect stage.y > -1.0 and stage.y + stage.height <= F64(height)
  }
}

test "a take that joins a fit, once the singer is rested, sounds just as it was kept" {
  set_time_limit(120s)
  tab = open_tab("/")
  for letter in ["a", "s"] { tab.press(letter) }
  wait(1500ms)
  tab.click("Keep laugh")
  tab.press("1")
  wait(500ms)
  expect not played()[2].opens_fit() and played()[2..].map(render) == played()[..2].map(render)

  // That whole fit can be kept in its turn.
  tab.click("Keep laugh")
  tab.click("Start over")
  tab.press("2")
  wait(3s)
  expect played()[4..] == played()[..4]
}
