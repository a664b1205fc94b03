// The syllables and the breath that the puppeteer has asked for, which wait their turn.
import ./lungs { Air, Lungs, full_air, ticks_to_snatch, wheeze_air }
import ./burst { Syllable }
import ./history { must_gasp }

// What's holding a key down: a key of the keyboard, by its code, or a mouse or finger, by its id.
pub type Grip = keyboard(Text) | pointer(Int)

// Presses beyond this are dropped, so the laugh stops soon after the hands do.
const most_waiting = 3

// A key has to be down this long before it repeats, so a tap makes just one burst.
const ticks_before_repeat = 24

// No burst but a gasp costs less air than this.
const least_cost = 2

data Held { grip: Grip, syllable: Syllable, ticks_to_repeat: Size = ticks_before_repeat }

pub type Cues {
  waiting: List<Syllable> = [],
  held: List<Held> = [],
  from_joke: List<Syllable> = [],
  // Whether the latest cue came from the joke that's being told.
  pub readonly was_joke: Bool = false,
  // Whether the joke is a long one, and has yet to make the singer gasp.
  owes_gasp: Bool = false,
  pub readonly wants_breath: Bool = false,
}
  claim @waiting.size <= most_waiting

  // A press that's waiting isn't lost when a key is let go or a joke is told.
  claim every method except [tap, press, next] { @waiting == old @waiting }

  // Keys can't shorten a joke's laugh.
  claim every method except [amuse, next] { @from_joke == old @from_joke }

  // Nothing but a gasp, or the end of the joke, lets a long joke off.
  claim every method except [amuse, note_gasp] { @owes_gasp == old @owes_gasp }

  // Only asking makes a breath wait, and it's lost only by being given out.
  claim every method except [ask_for_breath, next_breath] { @wants_breath == old @wants_breath }

pub fn Cues.new() -> Cues { Cues {} }

pub fn Cues.is_empty(self) -> Bool {
  @waiting.is_empty() and @held.is_empty() and not @is_amused() and not @wants_breath
}

pub fn Cues.is_amused(self) -> Bool { not @from_joke.is_empty() }

pub fn Cues.is_held(self, syllable: Syllable) -> Bool { @held.any(it => it.syllable == syllable) }

pub fn Cues.tap(edit self, syllable: Syllable) {
  claim @waiting == if old @waiting.size < 3 { old @waiting + [syllable] } else { old @waiting }

  if @waiting.size < most_waiting { @waiting.push(syllable) }
}

pub fn Cues.press(edit self, grip: Grip, syllable: Syllable) {
  claim @waiting == if old @waiting.size < 3 { old @waiting + [syllable] } else { old @waiting }

  @release(grip)
  @held.push(Held { grip, syllable })
  @tap(syllable)
}

pub fn Cues.release(edit self, grip: Grip) { @held.retain(it => it.grip != grip) }

pub fn Cues.release_all(edit self) { @held.clear() }

pub fn Cues.ask_for_breath(edit self, lungs: Lungs) {
  claim @wants_breath == (old @wants_breath or (lungs.air < 100 and lungs.snatch_ticks == 0))

  if lungs.air < full_air and not lungs.is_snatching() { @wants_breath = true }
}

// Gives out the breath that's waiting, if there is one. It's dropped instead if a singer who has
// this much air could then get through a long joke without a gasp.
pub fn Cues.next_breath(edit self, air: Air) -> Bool {
  claim not @wants_breath
  claim result
    == (old @wants_breath
      and (not @owes_gasp or not @is_amused() or must_gasp(min(air + 40, 100), @from_joke.size)))

  most_at_last_burst = min(air + ticks_to_snatch, full_air) - least_cost * (@from_joke.size - 1)
  could_spare_gasp = @owes_gasp and @is_amused() and most_at_last_burst >= wheeze_air
  replace(edit @wants_breath, false) and not could_spare_gasp
}

pub fn Cues.note_gasp(edit self) {
  claim not @owes_gasp

  @owes_gasp = false
}

// This replaces what's left of any earlier joke's laugh.
pub fn Cues.amuse(edit self, laugh: [Syllable], is_long: Bool = false) {
  claim @from_joke == laugh and @owes_gasp == is_long

  @from_joke = laugh
  @owes_gasp = is_long
  @was_joke = false
}

pub fn Cues.tick(edit self) {
  for edit held in @held { held.ticks_to_repeat = max(held.ticks_to_repeat - 1, 0) }
}

// Presses come first, in order. After them, the keys that are held take turns, and a joke has the
// voice when they don't.
pub fn Cues.next(edit self) -> Syllable? {
  // A breath that's waiting comes before them all.
  proved require not @wants_breath

  claim if old @waiting.is_empty() {
    @waiting.is_empty()
  } else {
    result is some(first) and old @waiting == [first] + @waiting
  }

  // A joke's laugh has no gaps, and loses a syllable only by giving it out.
  claim if old @is_amused() { result is not none }
  claim @from_joke == old @from_joke
    or (result is some(first) and old @from_joke == [first] + @from_joke)

  @was_joke = false
  if not @waiting.is_empty() { return @waiting.remove(0) }
  if @held.find_where(it => it.ticks_to_repeat == 0) is some(position) {
    turn = @held.remove(position)
    @held.push(turn)
    return turn.syllable
  }

  if not @is_amused() { return none }
  @was_joke = true
  @from_joke.remove(0)
}
