// How a breath is heard when the output has been interrupted.
import test_tabs { BrowserTab, css, open_tab, wait }
import ./audience { air_of, caption_of, played }
import ./rules/show { Speaker }
import ./rules/speakers { StallingSpeaker }

with test_tabs

// `starts` has when each burst began to sound, in milliseconds on the output's clock. It can be
// 10 too early, since that's how often this listens.
type Ear { tab: BrowserTab, starts: List<Int> = [] }

fn output_ms() -> Int {
  (1000.0 * Speaker.clock()).round().to_int() else panic("it's a number")
}

fn Ear.end_of(self, burst: Int) -> Int { @starts[burst] + 10 * played()[burst].kind.ticks }

fn Ear.silence_before(self, burst: Int) -> Int { @starts[burst] - @end_of(burst - 1) }

fn Ear.sees_breath(self) -> Bool { @tab.count(css(".draft")) > 0 }

fn Ear.listen(edit self) {
  before = output_ms()
  wait(10ms)
  sent = played().size
  @starts.grow_by(sent - Speaker.unheard() - @starts.size, before)

  // Nothing is heard while the singer is seen to breathe in.
  if @sees_breath() {
    expect @starts.size == sent and output_ms() >= @end_of(sent - 1)
  }
}

fn Ear.listen_for(edit self, time: Duration) {
  for _ in 0..time.ms() / 10 { @listen() }
}

fn Ear.hear(edit self, bursts: Int) {
  for _ in 0..1000 {
    if @starts.size >= bursts { return }
    @listen()
  }

  panic("there were never {bursts} bursts")
}

// This is the ticket's case 3. The gasp starts at about 3.3 seconds.
test "a breath waits for the end of a gasp that was interrupted"
    with Speaker = StallingSpeaker([(3400ms, 3900ms)], admits_it: each(false, true)) {
  set_time_limit(120s)
  tab = open_tab("/")
  var ear = Ear { tab }
  tab.key_down("a")
  ear.hear(15)
  ear.listen_for(200ms)
  tab.press("b")
  ear.hear(16)
  ear.listen_for(50ms)
  expect ear.silence_before(15) >= 350
  expect caption_of(tab).ends_with(" HAAAH HA") and tab.is_visible("Air: 92")
}

type Driver = held_key | joke | kept_take
type Tenths = Int where 0 <= it <= 9

// Take 1 has a breath straight after its third burst, and one a little way into the next pause.
fn store_take(tab: BrowserTab) {
  strings = `{"singer":"diva","pitch":50,"hold":0}`
  beats = [(0, "[]"), (0, "[]"), (0, "[]"), (40, "[0]"), (50, "[10]"), (0, "[]")].map(
    ((pause, breaths)) => `{"syllable":"ha","strings":`
      + strings
      + `,"seed":0,"pause":`
      + "{pause}"
      + `,"breaths":`
      + breaths
      + "}"
  )

  kept = `{"id":"kept","name":"HA","beats":[` + beats.join(",") + "]}"
  tab.store(:local, "takes", `{"places":[` + kept + ",null".repeat(8) + "]}")
}

// The laugh starts at 0.7 seconds, and these come after its second burst.
fn stall(start: Tenths, length: Tenths) -> (Duration, Duration) {
  (1200ms + 100ms * start, 1200ms + 100ms * (start + length))
}

test "whatever the output does, a breath is heard as silence, and waiting for it gives no air" (
  driver: Driver,
  stall_start: Tenths,
  stall_length: Tenths,
  admits_it: Bool,
  press_time: Tenths,
) with Speaker = StallingSpeaker([stall(stall_start, stall_length)], admits_it: admits_it) {
  set_time_limit(120s)
  tab = open_tab("/")
  var ear = Ear { tab }
  tab.set_frame_rate(25)
  store_take(tab)
  if driver == :joke {
    tab.paste("Your own joke", "ha".repeat(9))
    tab.press("enter")
  }

  wait(700ms)
  if driver != :joke {
    tab.key_down(if driver == :held_key { "a" } else { "1" })
  }

  ear.listen_for(600ms + 100ms * press_time)
  tab.press("b")
  air = air_of(tab)
  while not ear.sees_breath() {
    expect air_of(tab) <= air
    ear.listen()
  }

  next = played().size
  ear.hear(max(next + 1, 6))
  expect played()[next].air <= air + 40 * played()[next].breaths.size
  for i in 1..ear.starts.size {
    expect ear.silence_before(i) >= 350 * played()[i].breaths.size - 10
  }
}
