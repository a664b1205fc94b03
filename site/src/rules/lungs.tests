fn rest(edit lungs: Lungs, ticks: Int) {
  for _ in 0..ticks { lungs.tick() }
}

// Laughs without a pause, and returns what came out.
fn laugh(edit lungs: Lungs, hold: Hold, bursts: Int) -> List<Puff> {
  var puffs = List<Puff>()
  for _ in 0..bursts {
    puff = lungs.spend(hold)
    rest(edit lungs, puff.kind.ticks)
    puffs.push(puff)
  }

  puffs
}

fn kinds(puffs: [Puff]) -> Text { puffs.map(puff => puff.kind.name).join(" ") }

test "the kind changes at the edges of the air" {
  expect kind_for(0, 0) == :gasp and kind_for(6, 100) == :gasp
  expect kind_for(7, 0) == :wheeze and kind_for(29, 100) == :wheeze
  expect kind_for(30, 0) == :chuckle and kind_for(64, 9) == :chuckle
  expect kind_for(65, 9) == :belly and kind_for(100, 0) == :belly
}

test "the kind changes at the edges of the pressure" {
  air: Air = each(30, 100)
  expect kind_for(air, 10) == :giggle and kind_for(air, 54) == :giggle
  expect kind_for(air, 55) == :snort and kind_for(air, 84) == :snort
  expect kind_for(air, 85) == :blast and kind_for(air, 100) == :blast
}

test "an open laugh runs down from the belly to a gasp" {
  var lungs = Lungs()
  expect kinds(laugh(edit lungs, 0, 5)) == "belly belly belly belly belly"
  expect lungs.air == 60
  expect kinds(laugh(edit lungs, 0, 6)) == "chuckle chuckle chuckle chuckle chuckle chuckle"
  expect lungs.air == 24
  expect kinds(laugh(edit lungs, 0, 4)) == "wheeze wheeze wheeze gasp"
  expect lungs.air == 60 and lungs.pressure == 0
}

test "a laugh that's held in builds to a blast, which leaves the lips open for three bursts" {
  var lungs = Lungs()
  expect kinds(laugh(edit lungs, 100, 7)) == "belly giggle giggle giggle giggle snort snort"
  expect lungs.pressure == 91 and lungs.air == 82
  expect laugh(edit lungs, 100, 1) == [Puff { kind: :blast, lips: :open }]
  expect lungs.pressure == 0 and lungs.air == 66
  expect laugh(edit lungs, 100, 4).map(puff => puff.lips) == [:open, :open, :open, :sealed]
}

test "the harder the hold, the faster the pressure builds" {
  (hold, pressure) = each((39, 0), (40, 3), (70, 8), (100, 13))
  var lungs = Lungs()
  _ = lungs.spend(hold)
  expect lungs.pressure == pressure
}

test "opening the mouth lets the pressure out a little at a time" {
  var lungs = Lungs()
  _ = laugh(edit lungs, 100, 3)
  expect kinds(laugh(edit lungs, 0, 4)) == "giggle giggle giggle belly"
  expect lungs.pressure == 0
}

// Laughs until a gasp has ended, and returns the air that it won back.
fn air_after_gasp(edit lungs: Lungs) -> Air {
  while laugh(edit lungs, 0, 1)[0].kind != :gasp {}
  lungs.air
}

test "gasps get shallower, until the lungs have been full again" {
  var lungs = Lungs()
  for air in [60, 46, 32, 18, 18] { expect air_after_gasp(edit lungs) == air }
  rest(edit lungs, 300)
  expect air_after_gasp(edit lungs) == 60
}

test "a short pause wins no air back, and a longer one wins 50 units a second" {
  var lungs = Lungs()
  _ = laugh(edit lungs, 0, 11)
  rest(edit lungs, 39)
  expect lungs.air == 24
  rest(edit lungs, 100)
  expect lungs.air == 74
}

test "however it's held, an unbroken laugh gasps within 50 bursts" (holds: List<Hold>, last: Hold) {
  var lungs = Lungs(), puffs = List<Puff>()
  for i in 0..50 { puffs += laugh(edit lungs, holds.get(i) else last, 1) }
  expect puffs.any(puff => puff.kind == :gasp)
}

test "whatever came before, three seconds of rest restores the singer" (holds: List<Hold>) {
  var lungs = Lungs()
  for hold in holds { _ = laugh(edit lungs, hold, 1) }
  rest(edit lungs, 300)
  expect lungs.air == 100 and lungs.pressure == 0
}

test "a snatched breath draws a unit a tick for 40 ticks, whenever it comes in a silence" {
  (silence, air) = each((0, 6), (39, 6), (60, 17), (61, 17))
  var lungs = Lungs()
  _ = laugh(edit lungs, 0, 14)
  rest(edit lungs, silence)
  lungs.snatch()
  for drawn in 0..40 {
    expect lungs.air == air + drawn and not lungs.is_idle()
    lungs.tick()
  }

  expect lungs.air == air + 40 and lungs.is_idle()
}

test "a snatched breath that fills the lungs makes the next gasp a deep one again" {
  var lungs = Lungs()
  expect air_after_gasp(edit lungs) == 60
  lungs.snatch()
  rest(edit lungs, 40)
  expect air_after_gasp(edit lungs) == 60
}
