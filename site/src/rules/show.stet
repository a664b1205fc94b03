// The whole performance: the lungs, the tears on the floor, and the caption.
import ./lungs { Kind, Lungs, full_air }
import ./burst { Burst, Pause, Strings, Syllable }
import ./history { follows_on, silence_after, was_blast }

pub port Speaker {
  // A browser keeps its sound off until the person has pressed something.
  switch_on()
  is_on() -> Bool

  // Whether a burst that it has been sent is waiting for an earlier one to end, or for the silence
  // of a breath to pass.
  is_behind() -> Bool

  // How many of the bursts that it has been sent have yet to begin sounding.
  unheard() -> Size

  // How many seconds it has left to play. This is 0 once every burst has ended.
  time_left() -> F64

  // The output's own clock, in seconds. It stands still while the output is off or stalled.
  clock() -> F64

  // A burst starts as soon as the one before it has ended, and any breaths have had their silence.
  play(burst: Burst)

  // Stops every burst that hasn't ended. One that's sounding takes an instant to die away.
  silence()
}

// The tears are measured in millimeters.
pub const deepest_tears = 1500
pub type Depth = Int where 0 <= it <= deepest_tears
const mouth_height = 1300
const drained_each_tick = 2

// A fit is over after this much silence.
const ticks_to_calm_down = 250

table tears_from(kind: Kind) -> Size {
  :chuckle or :giggle => 6
  :belly              => 10
  :snort              => 14
  :wheeze             => 20
  :gasp               => 30
  :blast              => 50
}

pub type Show {
  pub readonly lungs: Lungs = Lungs(),
  pub readonly tears: Depth = 0,
  // Every burst that has been sent to the speaker, in order.
  pub readonly sent: List<Burst> = [],
  // How many of those have begun to sound, and so are in the caption.
  pub readonly heard: Size = 0,
  fit_ticks: Size = 0,
  ticks_to_calm: Size = 0,
  // When each breath since the last burst started, for the next burst to record.
  breaths: List<Pause> = [],
}
  claim @heard <= @sent.size

  // During a burst, the fit is going on.
  claim not @lungs.is_bursting() or @ticks_to_calm > 0

  // No burst is left to begin sounding, or to join the caption, during a snatched breath.
  claim if @lungs.snatch_ticks > 0 { @heard == @sent.size }

  // There's one voice, so no burst starts until the one before it has ended. No pause in a fit is
  // too long for a take to hold.
  claim every i in 1..@sent.size {
    @sent[i].starts_at == 0 or 0 <= silence_after(@sent[i - 1], @sent[i].starts_at) < 250
  }

  // The singer gasps when the air has run out, and only a gasp or a pause wins any back.
  claim every past in @sent { (past.kind == :gasp) == (past.air <= 6) }
  claim every i in 1..@sent.size {
    (last, next) = (@sent[i - 1], @sent[i])
    if follows_on(last, next) and last.kind != :gasp { next.air <= last.air - 2 }
  }

  // During a fit, every countdown runs from the end of the last burst.
  claim @ticks_to_calm == 0 or not @sent.is_empty()
  claim if @ticks_to_calm > 0 and @sent.last() is some(last) {
    silence = silence_after(last, @fit_ticks)
    @lungs.busy_ticks == max(-silence, 0)
      and @ticks_to_calm == 250 - max(silence, 0)
      and if silence < 40 {
        @lungs.ticks_to_recovery == 40 - max(silence, 0)
          and if @lungs.snatch_ticks > 0 {
            @lungs.snatch_ticks + silence >= 40
          } else {
            last.kind == :gasp or @lungs.air + @lungs.gulp <= last.air - 2
          }
      }
  }

  // The silence that ends a fit is long enough to restore the singer, so every fit starts rested.
  claim if @ticks_to_calm == 0 { @lungs.air == 100 and @lungs.pressure == 0 }
  claim if 0 < @ticks_to_calm <= 210 {
    units = (210 - @ticks_to_calm + @lungs.ticks_to_recovery) / 2
    @lungs.ticks_to_recovery == 2 - @ticks_to_calm % 2
      and @lungs.air >= min(units, 100)
      and @lungs.pressure <= max(100 - units, 0)
  }

  // Only a blast loosens the lips, and only for three bursts.
  claim if @lungs.loose_bursts > 0 {
    @lungs.loose_bursts <= 3 and was_blast(@sent, 4 - @lungs.loose_bursts)
  }

  // No method drops a burst, records one that it didn't send, or sends one without a record.
  claim every method {
    @sent == old @sent + Speaker.play.calls.map(call => call.args.burst)
  }

  // A burst records just the breaths that were snatched since the one before it.
  claim every method except [laugh, breathe] { @breaths == old @breaths }

  // Only listening changes the caption.
  claim every method except [listen] { @heard == old @heard }

  // Between bursts, nothing can do more for the lungs than a tick does.
  claim every method {
    if @sent.size == old @sent.size {
      old @lungs.air <= @lungs.air <= old @lungs.air + 1
        and old @lungs.pressure - 1 <= @lungs.pressure <= old @lungs.pressure
    }
  }

pub fn Show.new() -> Show {
  claim result.sent.is_empty() and result.tears == 0 and result.lungs == Lungs()

  Show {}
}

pub fn Show.is_in_fit(self) -> Bool { @ticks_to_calm > 0 }

// How long ago the last burst ended. This stops growing once the fit is over.
pub fn Show.ticks_of_silence(self) -> Size {
  claim if @is_in_fit() and @sent.last() is some(last) {
    result == max(silence_after(last, @fit_ticks), 0)
  } else {
    result == 250
  }

  ticks_to_calm_down - @ticks_to_calm
}

pub fn Show.is_underwater(self) -> Bool { @tears >= mouth_height }

// Whether time has nothing left to change.
pub fn Show.is_at_rest(self) -> Bool { @lungs.is_rested() and not @is_in_fit() and @tears == 0 }

// Sends the speaker a burst. During a burst or a snatched breath, or if the sound is off, this does
// nothing, and returns false. A burst that's being played again brings its `seed`, so that it
// sounds the same.
pub fn Show.laugh(edit self, syllable: Syllable, strings: Strings, seed: Size? = none) -> Bool {
  // Nothing is sent to a speaker that's off.
  claim before Speaker.play(_) { last Speaker.is_on returned true }

  // Only a busy voice, a snatched breath or a speaker that's off refuses a burst. Without the first
  // claim, the second would allow any refusal that came before the speaker was asked.
  spec was_idle = old @lungs.busy_ticks == 0 and old @lungs.snatch_ticks == 0
  claim if was_idle { Speaker.is_on called }
  claim result == (was_idle and Speaker.is_on returned true)
  claim Speaker.play.calls.size == if result { 1 } else { 0 }
  claim before Speaker.play(played) {
    played.kind == lungs.kind_for(old @lungs.air, old @lungs.pressure)
      and played.syllable == syllable
      and played.strings == strings
      and played.seed == (seed else played.starts_at)
      and played.air == old @lungs.air
      and played.is_underwater == (old @tears >= 1300)
      and (played.starts_at > 0) == old @is_in_fit()
      and if played.starts_at > 0 {
        played.breaths == old @breaths
      } else {
        played.breaths.is_empty()
      }
  }

  claim if result { @breaths.is_empty() }

  // The lungs change by just one `spend`, so all that's proved of that is true of the show.
  claim Lungs.spend.calls.size == if result { 1 } else { 0 }
  claim before Lungs.spend(current, hold) { current == old @lungs and hold == strings.hold }
  claim every Lungs.spend(spent, _) returned _ { @lungs == spent }
  claim before Speaker.play(played) { last Lungs.spend returned made and made.lips == played.lips }

  // The singer can always hold a laugh in, unless a gasp or a blast has forced the lips open.
  claim before Speaker.play(played) {
    is_forced = played.kind is :gasp | :blast
    is_loose = any bursts_ago in 1..=3 { was_blast(old @sent, bursts_ago) }
    match played.lips {
      :open => strings.hold < 40 or is_forced or is_loose
      :clenched => 40 <= strings.hold < 70 and not is_forced
      :sealed => 70 <= strings.hold and not is_forced
    }
  }

  claim if result { @lungs.air < old @lungs.air and @lungs.is_bursting() }
  claim every Speaker.play(played) returned _ {
    played.lips == :open or @lungs.pressure > old @lungs.pressure or @lungs.pressure == 100
  }

  claim if result {
    @is_in_fit() and (@tears > old @tears or @tears == deepest_tears)
  }

  claim if not result { identical(self, old self) }

  if not @lungs.is_idle() or not Speaker.is_on() { return false }
  if not @is_in_fit() {
    @fit_ticks = 0
    @breaths.clear()
  }

  air = @lungs.air
  is_underwater = @is_underwater()
  puff = @lungs.spend(strings.hold)
  next = Burst {
    syllable,
    kind: puff.kind,
    lips: puff.lips,
    strings,
    air,
    is_underwater,
    starts_at: @fit_ticks,
    seed: seed else @fit_ticks,
    breaths: replace(edit @breaths, []),
  }

  @ticks_to_calm = ticks_to_calm_down
  @tears = min(@tears + tears_from(puff.kind), deepest_tears)
  Speaker.play(next)
  @sent.push(next)
  true
}

// Starts a snatched breath. If the lungs are full, the singer is busy or a burst has yet to sound,
// this does nothing, and returns false.
pub fn Show.breathe(edit self) -> Bool {
  spec was_idle = old @lungs.busy_ticks == 0 and old @lungs.snatch_ticks == 0
  claim result == (was_idle and old @lungs.air < 100 and old @heard == old @sent.size)
  claim if result { @lungs.snatch_ticks == 40 } else { identical(self, old self) }

  claim if result { @breaths == old @breaths + [old @ticks_of_silence()] }

  // It makes no sound, no syllable and no tears, and doesn't put off the end of the fit.
  claim never uses Speaker
  claim identical(self, Show { ..old self, lungs: @lungs, breaths: @breaths })

  // The lungs change by just one `snatch`, which draws no air until time passes.
  claim Lungs.snatch.calls.size == if result { 1 } else { 0 }
  claim before Lungs.snatch(current) { current == old @lungs }
  claim every Lungs.snatch(snatched) returned _ { @lungs == snatched }

  if not @lungs.is_idle() or @lungs.air == full_air or @has_unheard() { return false }
  @breaths.push(@ticks_of_silence())
  @lungs.snatch()
  true
}

// Captions all but the last `unheard` bursts, which have yet to sound.
pub fn Show.listen(edit self, unheard: Size) {
  claim @heard == @sent.size - unheard and @heard >= old @heard
  claim identical(self, Show { ..old self, heard: @heard })

  if unheard > @sent.size - @heard { panic("a burst that has been heard stays heard") }
  @heard = @sent.size - unheard
}

pub fn Show.tick(edit self) {
  claim @sent == old @sent
  claim if old @is_in_fit() { @tears == old @tears } else { @tears < old @tears or @tears == 0 }

  // A fit is over after 2.5 seconds of silence.
  claim if @sent.last() is some(last) {
    @is_in_fit() == (old @is_in_fit() and silence_after(last, old @fit_ticks + 1) < 250)
  }

  // The lungs change by just one `tick` of their own.
  claim Lungs.tick.calls.size == 1
  claim before Lungs.tick(current) { current == old @lungs }
  claim every Lungs.tick(ticked) returned _ { @lungs == ticked }

  if @is_in_fit() {
    @fit_ticks += 1
    if not @lungs.is_bursting() { @ticks_to_calm -= 1 }
  } else {
    @tears = max(@tears - drained_each_tick, 0)
  }

  @lungs.tick()
}

// The burst that the singer is seen to be making. It has been sent, but may have yet to sound.
pub fn Show.burst_on_stage(self) -> Burst? {
  if @lungs.is_bursting() { @sent.last() } else { none }
}

pub fn Show.has_unheard(self) -> Bool { @heard < @sent.size }

// The bursts that have begun to sound.
pub fn Show.caption(self) -> [Burst] {
  claim result.size == @heard and result.is_prefix_of(@sent)

  @sent[..@heard]
}

// The caption as plain text, with a line for each fit.
pub fn Show.transcript(self) -> Text {
  @caption().map(it => "{if it.opens_fit() { "\n" } else { " " }}{it.spelling()}").join("").trim()
}
