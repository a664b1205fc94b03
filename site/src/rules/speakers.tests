// The fake speakers.
import ./burst { Burst }
import ./show { Speaker }

// The bursts that the test's speaker has been sent, whichever of these it is.
pub fn played() -> List<Burst> { Speaker.play.calls.map(call => call.args.burst) }

pub fn played_words() -> List<Text> { played().map(it => "{it.spelling()}") }

// The ticks of silence before each burst but the first.
pub fn pauses() -> List<Int> {
  all = played()
  List.filled_by(all.size - 1, i => all[i + 1].starts_at - all[i].starts_at - all[i].kind.ticks)
}

// This plays each burst in no time.
pub data FakeSpeaker { is_working: Bool = true }

pub FakeSpeaker is Speaker {
  fn switch_on(self) {}
  fn is_on(self) -> Bool { @is_working }
  fn is_behind(self) -> Bool { false }
  fn unheard(self) -> Size { 0 }
  fn time_left(self) -> F64 { 0.0 }
  fn clock(self) -> F64 { 0.0 }
  fn play(self, _burst: Burst) {}
  fn silence(self) {}
}

// Like a phone's, this refuses the first attempt to switch it on.
pub data ReluctantSpeaker { attempts: Int = 0 }

pub ReluctantSpeaker is Speaker {
  fn switch_on(edit self) { @attempts += 1 }
  fn is_on(self) -> Bool { @attempts > 1 }
  fn is_behind(self) -> Bool { false }
  fn unheard(self) -> Size { 0 }
  fn time_left(self) -> F64 { 0.0 }
  fn clock(self) -> F64 { 0.0 }
  fn play(self, _burst: Burst) {}
  fn silence(self) {}
}

data Span { start: Duration, end: Duration }

// This plays bursts one after another in the test's time, on a clock that stands still during each
// of `stalls`. Those are timed from the start of the test. If it `admits_it`, it says that it's off
// during them. It adds no silence for a breath, so any that a test hears is the page's own doing.
pub type StallingSpeaker {
  stalls: List<(Duration, Duration)>,
  admits_it: Bool,
  opened: Moment,
  sounds: List<Span>,
}

pub fn StallingSpeaker.new(
  stalls: [(Duration, Duration)],
  admits_it: Bool = false,
) -> StallingSpeaker {
  StallingSpeaker { stalls, admits_it, opened: Clock.now(), sounds: [] }
}

fn StallingSpeaker.time(self) -> Duration {
  now = Clock.now() - @opened
  var time = now
  for (from, to) in @stalls { time -= max(min(now, to) - from, 0s) }
  time
}

pub StallingSpeaker is Speaker {
  fn switch_on(self) {}

  fn is_on(self) -> Bool {
    now = Clock.now() - @opened
    not (@admits_it and @stalls.any(((from, to)) => from <= now < to))
  }

  fn is_behind(self) -> Bool { @sounds.any(it => it.start > @time()) }
  fn unheard(self) -> Size { @sounds.count(it => it.start >= @time()) }

  fn time_left(self) -> F64 {
    F64(max((@sounds.last()?.end else 0s) - @time(), 0s).ms()) / 1000.0
  }

  fn clock(self) -> F64 { F64(@time().ms()) / 1000.0 }

  fn play(edit self, burst: Burst) {
    start = max(@time(), @sounds.last()?.end else 0s)
    @sounds.push(Span { start, end: start + 10ms * burst.kind.ticks })
  }

  fn silence(edit self) { @sounds.clear() }
}
