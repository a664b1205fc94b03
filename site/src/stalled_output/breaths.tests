// How a breath waits for an output that stalls, and how the stage gets back in step afterwards.
import test_tabs { BrowserTab, css, open_tab, wait }
import ../audience { air_of, caption_of, store_take, stored_beat, wait_for_bursts, wait_in_steps }
import ../rules/show { Speaker }
import ../rules/speakers { StallingSpeaker, played }

with test_tabs

// The times are in milliseconds, and can be 10 out, since that's how often this listens.
type Ear {
  tab: BrowserTab,
  // When the latest burst to begin will end, on the output's clock.
  end: Int = 0,
  // The silence after each burst that has begun. A stall between bursts is heard as silence too.
  silences: List<Int> = [],
}

fn output_ms() -> Int {
  (1000.0 * Speaker.clock()).round().to_int() else panic("the clock is a number")
}

fn Ear.sees_breath(self) -> Bool { @tab.count(css(".draft")) > 0 }

fn Ear.listen(edit self) {
  before = output_ms()
  wait(10ms)
  (sent, unheard) = (played(), Speaker.unheard())
  if sent.size - unheard > @silences.size {
    @end = before + 10 * sent[@silences.size].kind.ticks
    @silences.push(0)
  } else if before >= @end and not @silences.is_empty() {
    @silences[@silences.size - 1] += 10
  }

  // Nothing is heard while the singer is seen to breathe in.
  if @sees_breath() { expect unheard == 0 and output_ms() >= @end }
}

fn Ear.listen_for(edit self, time: Duration) {
  for _ in 0..time.ms() / 10 { @listen() }
}

fn Ear.hear(edit self, bursts: Int) {
  for _ in 0..1000 {
    if @silences.size >= bursts { return }
    @listen()
  }

  panic("there were never {bursts} bursts")
}

test "a breath waits for a burst that's stuck, so that none begins during it"
    with Speaker = StallingSpeaker([(0s, 500ms)]) {
  tab = open_tab("/")
  for letter in ["a", "b", "s"] { tab.press(letter) }
  wait_in_steps(490ms)
  expect caption_of(tab) == "" and tab.is_visible("Air: 92")
  wait_in_steps(390ms)
  expect caption_of(tab) == "HA" and tab.is_visible("Air: 100")
  wait_for_bursts(tab, 2)
}

// The gasp starts at about 3.3 seconds.
test "a breath waits for the end of a gasp that was interrupted"
    with Speaker = StallingSpeaker([(3400ms, 3900ms)], admits_it: each(false, true)) {
  set_time_limit(120s)
  tab = open_tab("/")
  var ear = Ear { tab }
  tab.key_down("a")
  ear.hear(15)
  ear.listen_for(200ms)
  tab.press("b")
  ear.hear(16)
  ear.listen_for(50ms)
  expect ear.silences[14] >= 350
  expect caption_of(tab).ends_with(" HAAAH HA") and tab.is_visible("Air: 92")
}

type Origin = held_key | joke | kept_take

// Take 1 has a breath straight after its third burst, and one a little way into the next pause.
fn store_take_with_breaths(tab: BrowserTab) {
  beats = [(0, "[]"), (0, "[]"), (0, "[]"), (40, "[0]"), (50, "[10]"), (0, "[]")]
  store_take(
    tab,
    beats.map(((pause, breaths)) => stored_beat("ha", pause: pause, breaths: breaths)),
  )
}

// The laugh starts at 0.7 seconds. Its third burst is due from 1.18 to 1.42, and B comes at 1.3.
table Stall            | from: Duration | to: Duration {
  in_an_earlier_burst  | 800ms          | 1s
  as_the_burst_is_sent | 1150ms         | 1400ms
  in_the_burst         | 1250ms         | 1450ms
  long_enough_to_rest  | 1250ms         | 2200ms
  in_the_breath        | 1500ms         | 1700ms
}

fn speaker_with(stall: Stall) -> StallingSpeaker {
  StallingSpeaker([(stall.from, stall.to)], admits_it: each(false, true))
}

test "whatever the output does, a breath is heard as silence, and waiting for it gives no air"
    with Speaker = speaker_with(Stall.all[each(0..Stall.all.size)]) {
  set_time_limit(120s)
  origin = each(Origin.held_key, Origin.joke, Origin.kept_take)
  tab = open_tab("/")
  var ear = Ear { tab }
  tab.set_frame_rate(25)
  store_take_with_breaths(tab)
  if origin == :joke {
    tab.paste("Your own joke", "ha".repeat(9))
    tab.press("enter")
  }

  wait(700ms)
  if origin != :joke {
    tab.key_down(if origin == :held_key { "a" } else { "1" })
  }

  ear.listen_for(600ms)
  tab.press("b")
  air = air_of(tab)
  while not ear.sees_breath() {
    expect air_of(tab) <= air
    ear.listen()
  }

  next = played().size
  ear.hear(if origin == :kept_take { 5 } else { next + 1 })
  expect played()[next].air <= air + 40 * played()[next].breaths.size
  for i in 1..ear.silences.size { expect ear.silences[i - 1] >= 350 * played()[i].breaths.size }
}

test "a breath that has waited a second says that the sound is stuck, and the singer doesn't rest"
    with Speaker = StallingSpeaker([(each(100ms, 235ms), 3s)]) {
  set_time_limit(120s)
  tab = open_tab("/")
  var ear = Ear { tab }
  for letter in ["a", "s", "b"] { tab.press(letter) }
  ear.listen_for(1200ms)
  expect not tab.is_visible("The sound is stuck.")
  ear.listen_for(1700ms)
  expect tab.is_visible("The sound is stuck.") and air_of(tab) == 92 and not ear.sees_breath()
  ear.listen_for(300ms)
  expect not tab.is_visible("The sound is stuck.") and ear.sees_breath()
  ear.hear(2)
  expect played()[1].starts_at == 24 + 40
}

// The take starts at 4 seconds, and a third burst 0.48 seconds in.
test "after an interruption, a breath follows the burst that was heard, and so does a take's"
    with Speaker =
      StallingSpeaker([(500ms, 700ms), (4500ms, 4700ms)], admits_it: each(false, true)) {
  set_time_limit(120s)
  opened = Clock.now()
  twelve = "HA HA HA HA HA ha ha ha ha ha ha ha"
  tab = open_tab("/")
  var ear = Ear { tab }
  tab.key_down("a")
  ear.hear(11)
  ear.listen_for(90ms)
  tab.press("b")
  ear.hear(12)
  tab.key_up("a")
  ear.listen_for(300ms)
  expect caption_of(tab) == twelve and air_of(tab) == 58 and ear.silences[10] >= 350

  tab.click("Keep laugh")
  tab.click("Start over")
  wait(4s - (Clock.now() - opened))
  tab.press("1")

  ear.hear(24)
  ear.listen_for(50ms)
  expect caption_of(tab) == twelve and ear.silences[22] >= 350 and played()[12..] == played()[..12]
}

test "after any stall, the stage gets back in step with the sound, and leaves no gap in it"
    with Speaker =
      StallingSpeaker([(300ms, each(400ms, 600ms, 1200ms))], admits_it: each(false, true)) {
  set_time_limit(120s)
  tab = open_tab("/")
  var ear = Ear { tab }
  tab.key_down("a")
  ear.hear(4)

  // From here on, no burst is sent much before it's heard.
  for bursts in 5..8 {
    while played().size < bursts { ear.listen() }
    ear.listen_for(80ms)
    expect ear.silences.size == bursts and ear.silences[bursts - 2] <= 10
  }
}
