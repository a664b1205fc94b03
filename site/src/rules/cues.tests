import ./joke_laugh { JokeLaugh }

// Takes up to `count` cues, a quarter of a second apart.
fn drain(edit cues: Cues, count: Int) -> List<Syllable> {
  var taken = List<Syllable>()
  for _ in 0..count {
    if cues.next() is some(syllable) { taken.push(syllable) }
    for _ in 0..25 { cues.tick() }
  }

  taken
}

test "three taps wait their turn, and a fourth is dropped" {
  var cues = Cues()
  for syllable in [Syllable.ho, Syllable.ha, Syllable.hee, Syllable.hoo] { cues.tap(syllable) }
  expect drain(edit cues, 9) == [:ho, :ha, :hee] and cues.is_empty()
}

test "a key that has only just been pressed doesn't repeat" {
  var cues = Cues()
  cues.press(:pointer(1), :ha)
  expect cues.next() == :ha
  for _ in 0..23 { cues.tick() }
  expect cues.next() is none
  cues.tick()
  expect cues.next() == :ha
}

test "held keys take turns until they're let go" {
  var cues = Cues()
  cues.press(:keyboard("KeyA"), :ha)
  cues.press(:pointer(1), :ho)
  expect drain(edit cues, 5) == [:ha, :ho, :ha, :ho, :ha]
  cues.release(:pointer(1))
  expect drain(edit cues, 2) == [:ha, :ha]
}

test "a key that two fingers hold stays down until both have lifted" {
  var cues = Cues()
  cues.press(:pointer(1), :ha)
  cues.press(:pointer(2), :ha)
  cues.release(:pointer(1))
  expect cues.is_held(:ha)
  cues.release(:pointer(2))
  expect not cues.is_held(:ha)
}

test "a breath is dropped just when a long joke that owes a gasp might not use up its air" {
  (is_long, air, bursts, is_given) = each(
    (true, 24, 30, true),
    (true, 25, 30, false),
    (true, 24, 29, false),
    (true, 99, 48, true),
    (true, 99, 47, false),
    (false, 99, 1, true),
  )

  var lungs = Lungs(), cues = Cues()
  _ = lungs.spend(0)
  var laugh = JokeLaugh(List.filled(bursts, Syllable.ha), is_long)
  cues.ask_for_breath(lungs)
  expect cues.next_breath(air, :joke(laugh)) == is_given and not cues.wants_breath

  laugh.note_gasp()
  cues.ask_for_breath(lungs)
  expect cues.next_breath(air, :joke(laugh)) and not cues.next_breath(air, :joke(laugh))
}
