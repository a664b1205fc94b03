// The laugh that a joke has earned, and how far it has got.
import ./burst { Syllable }
import ./lungs { Air, full_air, ticks_to_snatch, wheeze_air }

// No burst but a gasp costs less air than this.
const least_cost = 2

pub type JokeLaugh {
  pub readonly left: List<Syllable>,
  // Whether the joke is a long one, and has yet to make the singer gasp.
  pub readonly owes_gasp: Bool,
}
  // Nothing can shorten the laugh but giving it out.
  claim every method except [next] { @left == old @left }

  // Nothing but a gasp lets a long joke off.
  claim every method except [note_gasp] { @owes_gasp == old @owes_gasp }

pub fn JokeLaugh.new(syllables: [Syllable], is_long: Bool) -> JokeLaugh {
  claim result.left == syllables and result.owes_gasp == is_long

  JokeLaugh { left: syllables, owes_gasp: is_long }
}

pub fn JokeLaugh.is_done(self) -> Bool { @left.is_empty() }

pub fn JokeLaugh.next(edit self) -> Syllable? {
  // The laugh has no gaps, and loses a syllable only by giving it out.
  claim (result is none) == old @left.is_empty()
  claim if result is some(first) { old @left == [first] + @left } else { @left == old @left }

  if @is_done() { none } else { @left.remove(0) }
}

pub fn JokeLaugh.note_gasp(edit self) {
  claim not @owes_gasp

  @owes_gasp = false
}

// Whether a breath could get a singer who has this much air through a long joke without a gasp.
pub fn JokeLaugh.forbids_breath(self, air: Air) -> Bool {
  most_at_last_burst = min(air + ticks_to_snatch, full_air) - least_cost * (@left.size - 1)
  @owes_gasp and not @is_done() and most_at_last_burst >= wheeze_air
}
