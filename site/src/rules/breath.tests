fn rest(edit breath: Breath, ticks: Int) {
  for _ in 0..ticks { breath.tick() }
}

// Laughs without a pause, and returns what came out.
fn laugh(edit breath: Breath, hold: Hold, bursts: Int) -> List<Puff> {
  var puffs = List<Puff>()
  for _ in 0..bursts {
    puff = breath.spend(hold)
    rest(edit breath, puff.kind.ticks)
    puffs.push(puff)
  }

  puffs
}

fn kinds(puffs: [Puff]) -> Text { puffs.map(puff => puff.kind.name).join(" ") }

test "the kind changes at the edges of the air" {
  expect kind_for(0, 0) == :gasp and kind_for(6, 100) == :gasp
  expect kind_for(7, 0) == :wheeze and kind_for(29, 100) == :wheeze
  expect kind_for(30, 0) == :chuckle and kind_for(64, 9) == :chuckle
  expect kind_for(65, 9) == :belly and kind_for(100, 0) == :belly
}

test "the kind changes at the edges of the pressure" {
  air: Air = each(30, 100)
  expect kind_for(air, 10) == :giggle and kind_for(air, 54) == :giggle
  expect kind_for(air, 55) == :snort and kind_for(air, 84) == :snort
  expect kind_for(air, 85) == :blast and kind_for(air, 100) == :blast
}

test "an open laugh runs down from the belly to a gasp" {
  var breath = Breath()
  expect kinds(laugh(edit breath, 0, 5)) == "belly belly belly belly belly"
  expect breath.air == 60
  expect kinds(laugh(edit breath, 0, 6)) == "chuckle chuckle chuckle chuckle chuckle chuckle"
  expect breath.air == 24
  expect kinds(laugh(edit breath, 0, 4)) == "wheeze wheeze wheeze gasp"
  expect breath.air == 60 and breath.pressure == 0
}

test "a laugh that's held in builds to a blast, which leaves the lips open for three bursts" {
  var breath = Breath()
  expect kinds(laugh(edit breath, 100, 7)) == "belly giggle giggle giggle giggle snort snort"
  expect breath.pressure == 91 and breath.air == 82
  expect laugh(edit breath, 100, 1) == [Puff { kind: :blast, lips: :open }]
  expect breath.pressure == 0 and breath.air == 66
  expect laugh(edit breath, 100, 4).map(puff => puff.lips) == [:open, :open, :open, :sealed]
}

test "the harder the hold, the faster the pressure builds" {
  (hold, pressure) = each((39, 0), (40, 3), (70, 8), (100, 13))
  var breath = Breath()
  _ = breath.spend(hold)
  expect breath.pressure == pressure
}

test "opening the mouth lets the pressure out a little at a time" {
  var breath = Breath()
  _ = laugh(edit breath, 100, 3)
  expect kinds(laugh(edit breath, 0, 4)) == "giggle giggle giggle belly"
  expect breath.pressure == 0
}

// Laughs until a gasp has ended, and returns the air that it won back.
fn air_after_gasp(edit breath: Breath) -> Air {
  while laugh(edit breath, 0, 1)[0].kind != :gasp {}
  breath.air
}

test "gasps get shallower, until the singer has had a full breath" {
  var breath = Breath()
  for air in [60, 46, 32, 18, 18] { expect air_after_gasp(edit breath) == air }
  rest(edit breath, 300)
  expect air_after_gasp(edit breath) == 60
}

test "a short pause wins no air back, and a longer one wins 50 units a second" {
  var breath = Breath()
  _ = laugh(edit breath, 0, 11)
  rest(edit breath, 39)
  expect breath.air == 24
  rest(edit breath, 100)
  expect breath.air == 74
}

test "however it's held, an unbroken laugh gasps within 50 bursts" (holds: List<Hold>, last: Hold) {
  var breath = Breath(), puffs = List<Puff>()
  for i in 0..50 { puffs += laugh(edit breath, holds.get(i) else last, 1) }
  expect puffs.any(puff => puff.kind == :gasp)
}

test "whatever came before, three seconds of rest restores the singer" (holds: List<Hold>) {
  var breath = Breath()
  for hold in holds { _ = laugh(edit breath, hold, 1) }
  rest(edit breath, 300)
  expect breath.air == 100 and breath.pressure == 0
}

test "a snatched breath draws a unit a tick for 40 ticks, whenever it comes in a silence" {
  (silence, air) = each((0, 6), (39, 6), (60, 17), (61, 17))
  var breath = Breath()
  _ = laugh(edit breath, 0, 14)
  rest(edit breath, silence)
  breath.snatch()
  for drawn in 0..40 {
    expect breath.air == air + drawn and not breath.is_ready()
    breath.tick()
  }

  expect breath.air == air + 40 and breath.is_ready()
}

test "a snatched breath that fills the lungs makes the next gasp a deep one again" {
  var breath = Breath()
  expect air_after_gasp(edit breath) == 60
  breath.snatch()
  rest(edit breath, 40)
  expect air_after_gasp(edit breath) == 60
}
