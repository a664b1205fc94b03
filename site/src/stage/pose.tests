import ../rules/lungs { Hold }

// The pose in the middle of a first burst.
fn first_burst(syllable: Syllable, hold: Hold) -> Pose {
  var lungs = Lungs()
  puff = lungs.spend(hold)
  for _ in 0..puff.kind.ticks / 2 { lungs.tick() }
  strings = Strings { hold }
  pose_for(lungs, strings, Burst { syllable, kind: puff.kind, lips: puff.lips, strings })
}

test "the mouth takes the shape of its vowel" {
  (ha, hee, hoo) = (first_burst(:ha, 0), first_burst(:hee, 0), first_burst(:hoo, 0))
  expect ha.jaw > hee.jaw and hee.grin > ha.grin > hoo.grin
}

test "the mouth is drawn shut just when the burst is sealed in" (syllable: Syllable, hold: Hold) {
  expect (first_burst(syllable, hold).jaw == 0.0) == (hold >= 70)
}

test "the puppet moves as far in one long frame as in two short ones" {
  target = Pose { jaw: 1.0 }
  twice = Pose {}.eased(target, 8.0).eased(target, 8.0)
  expect twice.jaw.is_near(Pose {}.eased(target, 16.0).jaw, 1e-9)
}

test "a breath parts the lips however they're held, and doesn't look like a gasp" (hold: Hold) {
  var lungs = Lungs()
  _ = lungs.spend(hold)
  gasping = pose_for(lungs, Strings { hold }, Burst { syllable: :ha, kind: :gasp })
  while lungs.is_bursting() { lungs.tick() }
  lungs.snatch()
  breathing = pose_for(lungs, Strings { hold }, none)
  expect 0.0 < breathing.jaw < gasping.jaw / 2.0 and breathing.hands_up == 0.0
  expect (breathing.squint, breathing.stare) == (1.0, 0.0)
  expect (gasping.squint, gasping.stare) == (0.0, 1.0)
}
