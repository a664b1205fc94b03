// What's true of the bursts of every Show. This file is only for proofs.
import ./burst { Burst }
import ./show { Show }

// The ticks of silence from the end of a burst to a later time in its fit. This is negative while
// the burst is still sounding.
pub spec fn silence_after(burst: Burst, time: Int) -> Int {
  time - (burst.starts_at + burst.kind.ticks)
}

// Whether `next` came less than 0.4 seconds after `last` ended.
pub spec fn follows_on(last: Burst, next: Burst) -> Bool {
  next.starts_at > 0 and silence_after(last, next.starts_at) < 40
}

pub spec fn was_blast(bursts: [Burst], bursts_ago: Int) -> Bool {
  1 <= bursts_ago <= bursts.size and bursts[bursts.size - bursts_ago].kind == :blast
}

// However it's held, a laugh with no pause of 0.4 seconds reaches a gasp within 50 bursts.
pub proof fn long_laughs_end_in_gasps(show: Show, first: Size) {
  require first + 50 <= show.sent.size
  require every i in first + 1..first + 50 { follows_on(show.sent[i - 1], show.sent[i]) }
  claim any i in first..first + 50 { show.sent[i].kind == :gasp }

  air_runs_down(show, first, first + 49)
}

// Whether that many bursts with no pause are sure to reach a gasp, starting with that much air.
pub spec fn must_gasp(air: Int, bursts: Int) -> Bool { air - 2 * (bursts - 1) <= 6 }

// So the bursts that are left after a breath reach a gasp, if `must_gasp` allowed that breath.
pub proof fn enough_bursts_end_in_gasps(show: Show, first: Size, bursts: Size) {
  require 1 <= bursts and first + bursts <= show.sent.size
  require must_gasp(show.sent[first].air, bursts)
  require every i in first + 1..first + bursts { follows_on(show.sent[i - 1], show.sent[i]) }
  claim any i in first..first + bursts { show.sent[i].kind == :gasp }

  air_runs_down(show, first, first + bursts - 1)
}

// Until there's a gasp, each burst starts with at least 2 less air than the one before it.
proof fn air_runs_down(show: Show, first: Int, last: Int) {
  require 0 <= first <= last < show.sent.size
  require every i in first + 1..=last { follows_on(show.sent[i - 1], show.sent[i]) }
  claim show.sent[last].air <= show.sent[first].air - 2 * (last - first)
    or any i in first..last { show.sent[i].kind == :gasp }

  if first < last { air_runs_down(show, first, last - 1) }
}
