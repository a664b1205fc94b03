// Takes up to `count` cues, a quarter of a second apart.
fn drain(edit cues: Cues, count: Int) -> List<Syllable> {
  var taken = List<Syllable>()
  for _ in 0..count {
    if cues.next() is some(syllable) { taken.push(syllable) }
    for _ in 0..25 { cues.tick() }
  }

  taken
}

test "three taps wait their turn, and a fourth is dropped" {
  var cues = Cues()
  for syllable in [Syllable.ho, Syllable.ha, Syllable.hee, Syllable.hoo] { cues.tap(syllable) }
  expect drain(edit cues, 9) == [:ho, :ha, :hee] and cues.is_empty()
}

test "a key that has only just been pressed doesn't repeat" {
  var cues = Cues()
  cues.press(:pointer(1), :ha)
  expect cues.next() == :ha
  for _ in 0..23 { cues.tick() }
  expect cues.next() is none
  cues.tick()
  expect cues.next() == :ha
}

test "held keys take turns until they're let go" {
  var cues = Cues()
  cues.press(:keyboard("KeyA"), :ha)
  cues.press(:pointer(1), :ho)
  expect drain(edit cues, 5) == [:ha, :ho, :ha, :ho, :ha]
  cues.release(:pointer(1))
  expect drain(edit cues, 2) == [:ha, :ha]
}

test "a key that two fingers hold stays down until both have lifted" {
  var cues = Cues()
  cues.press(:pointer(1), :ha)
  cues.press(:pointer(2), :ha)
  cues.release(:pointer(1))
  expect cues.is_held(:ha)
  cues.release(:pointer(2))
  expect not cues.is_held(:ha)
}
