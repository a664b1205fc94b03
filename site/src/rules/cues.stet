// The syllables and the breath that the puppeteer has asked for, which wait their turn.
import ./lungs { Air, Lungs, full_air }
import ./burst { Syllable }
import ./driver { Driver }
import ./history { must_gasp }

// What's holding a key down: a key of the keyboard, by its code, or a mouse or finger, by its id.
pub type Grip = keyboard(Text) | pointer(Int)

// Presses beyond this are dropped, so the laugh stops soon after the hands do.
const most_waiting = 3

// A key has to be down this long before it repeats, so a tap makes just one burst.
const ticks_before_repeat = 24

data Held { grip: Grip, syllable: Syllable, ticks_to_repeat: Size = ticks_before_repeat }

pub type Cues {
  waiting: List<Syllable> = [],
  held: List<Held> = [],
  pub readonly wants_breath: Bool = false,
}
  claim @waiting.size <= most_waiting

  // A press that's waiting isn't lost when a key is let go.
  claim every method except [tap, press, next] { @waiting == old @waiting }

  // Only asking makes a breath wait, and it's lost only by being given out.
  claim every method except [ask_for_breath, next_breath] { @wants_breath == old @wants_breath }

pub fn Cues.new() -> Cues { Cues {} }

pub fn Cues.is_empty(self) -> Bool {
  @waiting.is_empty() and @held.is_empty() and not @wants_breath
}

pub fn Cues.is_held(self, syllable: Syllable) -> Bool { @held.any(it => it.syllable == syllable) }

pub fn Cues.tap(edit self, syllable: Syllable) {
  claim @waiting == if old @waiting.size < 3 { old @waiting + [syllable] } else { old @waiting }

  if @waiting.size < most_waiting { @waiting.push(syllable) }
}

pub fn Cues.press(edit self, grip: Grip, syllable: Syllable) {
  claim @waiting == if old @waiting.size < 3 { old @waiting + [syllable] } else { old @waiting }

  @release(grip)
  @held.push(Held { grip, syllable })
  @tap(syllable)
}

pub fn Cues.release(edit self, grip: Grip) { @held.retain(it => it.grip != grip) }

pub fn Cues.release_all(edit self) { @held.clear() }

pub fn Cues.ask_for_breath(edit self, lungs: Lungs) {
  claim @wants_breath == (old @wants_breath or (lungs.air < 100 and lungs.snatch_ticks == 0))

  if lungs.air < full_air and not lungs.is_snatching() { @wants_breath = true }
}

// Gives out the breath that's waiting, if there is one. It's dropped instead if a singer who has
// this much air could then get through a long joke without a gasp.
pub fn Cues.next_breath(edit self, air: Air, driver: Driver) -> Bool {
  claim not @wants_breath
  claim result
    == (old @wants_breath
      and if driver is :joke(laugh) {
        not laugh.owes_gasp
          or laugh.left.is_empty()
          or must_gasp(min(air + 40, 100), laugh.left.size)
      })

  is_forbidden = driver is :joke(laugh) and laugh.forbids_breath(air)
  replace(edit @wants_breath, false) and not is_forbidden
}

pub fn Cues.tick(edit self) {
  for edit held in @held { held.ticks_to_repeat = max(held.ticks_to_repeat - 1, 0) }
}

// Presses come first, in order. After them, the keys that are held take turns.
pub fn Cues.next(edit self) -> Syllable? {
  // A breath that's waiting comes before them all.
  proved require not @wants_breath

  claim if old @waiting.is_empty() {
    @waiting.is_empty()
  } else {
    result is some(first) and old @waiting == [first] + @waiting
  }

  if not @waiting.is_empty() { return @waiting.remove(0) }
  turn = @held.remove(try @held.find_where(it => it.ticks_to_repeat == 0))
  @held.push(turn)
  turn.syllable
}
