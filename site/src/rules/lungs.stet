// The singer's lungs: how much air is left, how much pressure is held, and what comes out next.

// This has the ranges of Air and Pressure proved, where they might otherwise be checked as it runs.
must not panic

// The rules count time in whole ticks.
pub const ticks_a_second = 100
pub const tick_ms = 1000.0 / F64(ticks_a_second)

pub const full_air = 100
pub const full_pressure = 100

pub type Air = Int where 0 <= it <= full_air
pub type Pressure = Int where 0 <= it <= full_pressure

// How hard the face tries to keep its mouth shut.
pub type Hold = Int where 0 <= it <= 100

// `cost` is the air that a burst takes with the mouth open, though a gasp takes just what is left.
// `ticks` is how long it lasts.
pub table Kind | label: Str    | cost: Size | ticks: Size {
  belly        | "Belly laugh" | 8          | 24
  chuckle      | "Chuckle"     | 6          | 18
  giggle       | "Giggle"      | 4          | 13
  snort        | "Snort"       | 6          | 27
  blast        | "Blast"       | 16         | 62
  wheeze       | "Wheeze"      | 6          | 34
  gasp         | "Gasp"        | 6          | 66
}

// Each of these is the least air or pressure at which its kind of burst comes out.
pub const wheeze_air = 7
pub const chuckle_air = 30
pub const belly_air = 65
pub const giggle_pressure = 10
pub const snort_pressure = 55
pub const blast_pressure = 85

pub fn kind_for(air: Air, pressure: Pressure) -> Kind {
  // This is README.md's table, with its numbers written out so that a changed constant breaks it.
  claim match result {
    :gasp => air <= 6
    :wheeze => 7 <= air <= 29
    :blast => air >= 30 and pressure >= 85
    :snort => air >= 30 and 55 <= pressure <= 84
    :giggle => air >= 30 and 10 <= pressure <= 54
    :chuckle => 30 <= air <= 64 and pressure < 10
    :belly => air >= 65 and pressure < 10
  }

  if air < wheeze_air { return :gasp }
  if air < chuckle_air { return :wheeze }
  if pressure >= blast_pressure { return :blast }
  if pressure >= snort_pressure { return :snort }
  if pressure >= giggle_pressure { return :giggle }
  if air >= belly_air { :belly } else { :chuckle }
}

// A burst is suppressed unless the lips are open.
pub type Lips = open | clenched | sealed

pub table lips_for(hold: Hold) -> Lips {
  0..=39  => :open
  40..=69 => :clenched
  else    => :sealed
}

// What the lungs made of one urge to laugh.
pub data Puff { kind: Kind, lips: Lips }

// After a blast, the lips won't close for this many bursts.
const bursts_after_blast = 3

// Each gasp wins back less air than the one before, until the lungs have been full again.
const first_gulp = 60
const last_gulp = 18
const gulp_loss = 14

// The singer starts to recover after this much silence, by one unit every few ticks.
const ticks_before_recovery = 40
const ticks_between_units = 2

// A breath that's snatched lasts this long, and draws a unit of air in each tick.
pub const ticks_to_snatch = 40

pub type Lungs {
  pub readonly air: Air = full_air,
  pub readonly pressure: Pressure = 0,
  // How many more ticks the latest burst will sound for.
  pub readonly busy_ticks: Size = 0,
  // How many more ticks a snatched breath will last.
  pub readonly snatch_ticks: Size = 0,
  pub readonly ticks_to_recovery: Size = 0,
  // The air that a gasp has yet to draw in.
  pub readonly gulp: Air = 0,
  next_gulp: Air = first_gulp,
  // How many more bursts the lips will stay open for.
  pub readonly loose_bursts: Size = 0,
}
  // The lungs are only ever empty during a gasp, which refills them before it ends. So the singer
  // is never left without air for the next burst.
  claim @air > 0 or @gulp > 0
  claim @gulp <= @busy_ticks and @air + @gulp <= full_air
  claim last_gulp <= @next_gulp <= first_gulp

  // No burst sounds during a snatched breath.
  claim @snatch_ticks <= 40 and (@snatch_ticks == 0 or @busy_ticks == 0)

  // Full lungs remember nothing of an earlier laugh.
  claim @busy_ticks == 0 or @air + @gulp < full_air
  claim if @air == full_air { @next_gulp == first_gulp and @loose_bursts == 0 }

pub fn Lungs.new() -> Lungs {
  claim result.air == 100 and result.pressure == 0 and result.is_idle()

  Lungs {}
}

pub fn Lungs.is_bursting(self) -> Bool { @busy_ticks > 0 }

pub fn Lungs.is_snatching(self) -> Bool { @snatch_ticks > 0 }

// There's one voice, so a burst or a breath can start only while the singer is making neither.
pub fn Lungs.is_idle(self) -> Bool { not @is_bursting() and not @is_snatching() }

pub fn Lungs.is_rested(self) -> Bool { @is_idle() and @air == full_air and @pressure == 0 }

pub fn Lungs.snatch(edit self) {
  require @is_idle()
  claim identical(self, Lungs { ..old self, snatch_ticks: 40 })

  @snatch_ticks = ticks_to_snatch
}

pub fn Lungs.spend(edit self, hold: Hold) -> Puff {
  require @is_idle()
  claim result.kind == kind_for(old @air, old @pressure)
  claim @busy_ticks == result.kind.ticks

  // Every burst spends air, and only a gasp spends the last of it.
  claim @air < old @air
  claim (@air == 0) == (result.kind == :gasp)

  // A suppressed burst costs half the air.
  claim if result.kind != :gasp {
    (old @air - @air) * (if result.lips == :open { 1 } else { 2 }) == result.kind.cost
  }

  // Suppressed bursts build pressure, and no others do.
  claim if result.lips == :open {
    @pressure <= old @pressure
  } else {
    @pressure > old @pressure or @pressure == 100
  }

  claim result.lips == :open or result.lips == lips_for(hold)
  claim if old @loose_bursts == 0 and result.kind is not (:blast | :gasp) {
    result.lips == lips_for(hold)
  }

  kind = kind_for(@air, @pressure)
  is_forced_open = @loose_bursts > 0 or kind is :blast | :gasp
  puff = Puff { kind, lips: if is_forced_open { :open } else { lips_for(hold) } }

  @pressure = pressure_after(puff, @pressure, hold)
  @loose_bursts = if kind == :blast { bursts_after_blast } else { max(@loose_bursts - 1, 0) }
  @busy_ticks = kind.ticks
  @ticks_to_recovery = ticks_before_recovery
  if kind == :gasp {
    @air = 0
    @gulp = @next_gulp
    @next_gulp = max(@next_gulp - gulp_loss, last_gulp)
  } else {
    @air -= if puff.lips == :open { kind.cost } else { kind.cost / 2 }
  }

  puff
}

// With full air and no pressure, the next burst and the lungs that it leaves are a new singer's,
// once any snatched breath is over. So a take starts from just the lungs that its rehearsal did.
pub proof fn rested_singers_are_alike(rested: Lungs, hold: Hold) {
  require rested.air == 100 and rested.pressure == 0 and rested.snatch_ticks == 0
  claim not rested.is_bursting() and spent(rested, hold) == spent(Lungs(), hold)
}

spec fn spent(before: Lungs, hold: Hold) -> (Puff, Lungs) {
  require before.is_idle()

  var after = before
  puff = after.spend(hold)
  (puff, after)
}

fn pressure_after(puff: Puff, pressure: Pressure, hold: Hold) -> Pressure {
  proved require puff.lips == :open or puff.lips == lips_for(hold)

  match puff.kind {
    :blast => 0
    :gasp => pressure
    else => if puff.lips == :open {
      max(pressure - 12, 0)
    } else {
      min(pressure + hold / 6 - 3, full_pressure)
    }
  }
}

pub fn Lungs.tick(edit self) {
  claim @busy_ticks == max(old @busy_ticks - 1, 0)

  // Time alone never costs air or builds pressure.
  claim old @air <= @air <= old @air + 1 and @pressure <= old @pressure

  // Nobody breathes in while they're laughing out.
  claim if old @busy_ticks > 0 and old @gulp == 0 { @air == old @air }

  // A snatched breath draws a unit in each tick, up to full, and lasts even if the lungs fill.
  claim if old @snatch_ticks > 0 { @air == min(old @air + 1, 100) }
  claim @snatch_ticks == max(old @snatch_ticks - 1, 0)

  if @busy_ticks > 0 {
    @busy_ticks -= 1
    if @gulp > 0 {
      @gulp -= 1
      @air += 1
    }

    return
  }

  is_recovering = @ticks_to_recovery <= 1
  if is_recovering {
    @ticks_to_recovery = ticks_between_units
    @pressure = max(@pressure - 1, 0)
  } else {
    @ticks_to_recovery -= 1
  }

  // A snatched breath's air comes instead of what silence gives.
  if is_recovering or @is_snatching() { @draw_unit() }
  @snatch_ticks = max(@snatch_ticks - 1, 0)
}

// A snatched breath gives 40 air, up to full, and no more. The pressure is what silence would
// leave.
pub proof fn a_breath_gives_forty(lungs: Lungs) {
  require lungs.is_idle()

  spec after = ticked(snatched(lungs), 40)
  claim after.is_idle() and after.air == min(lungs.air + 40, 100)
  claim after.pressure == ticked(lungs, 40).pressure
  claim after.ticks_to_recovery == ticked(lungs, 40).ticks_to_recovery

  partway_through_breath(lungs, 40)
}

proof fn partway_through_breath(lungs: Lungs, ticks: Size) {
  require lungs.is_idle() and ticks <= 40

  spec now = ticked(snatched(lungs), ticks)
  spec silent = ticked(lungs, ticks)
  claim now.snatch_ticks == 40 - ticks and now.air == min(lungs.air + ticks, 100)
  claim not now.is_bursting() and not silent.is_bursting()
  claim now.pressure == silent.pressure and now.ticks_to_recovery == silent.ticks_to_recovery

  if ticks > 0 { partway_through_breath(lungs, ticks - 1) }
}

spec fn snatched(before: Lungs) -> Lungs {
  require before.is_idle()

  var after = before
  after.snatch()
  after
}

spec fn ticked(before: Lungs, ticks: Size) -> Lungs {
  if ticks == 0 { return before }
  var after = ticked(before, ticks - 1)
  after.tick()
  after
}

fn Lungs.draw_unit(edit self) {
  require not @is_bursting()

  @air = min(@air + 1, full_air)
  if @air == full_air {
    @next_gulp = first_gulp
    @loose_bursts = 0
  }
}
