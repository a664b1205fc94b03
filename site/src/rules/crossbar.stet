// Where the puppeteer has put the strings. Each control moves only what it's for.
import ./lungs { Hold }
import ./burst { Pitch, Singer, Strings }

// A mouse holds the strings only while it's over the stage. If it left them at the stage's edge,
// then reaching for a button would always change the voice.
pub type Crossbar {
  // Where the strings go when the mouse lets go.
  pub readonly resting: Strings = Strings {},
  mouse_pitch: Pitch? = none,
  mouse_hold: Hold? = none,
}

pub fn Crossbar.new() -> Crossbar { Crossbar {} }

pub fn Crossbar.strings(self) -> Strings {
  Strings {
    ..@resting,
    pitch: @mouse_pitch else @resting.pitch,
    hold: @mouse_hold else @resting.hold,
  }
}

pub fn Crossbar.hover(edit self, pitch: Pitch, hold: Hold) {
  claim @strings() == Strings { ..old @strings(), pitch, hold }
  claim @resting == old @resting

  @mouse_pitch = pitch
  @mouse_hold = hold
}

pub fn Crossbar.let_go(edit self) {
  claim @strings() == old @resting and @resting == old @resting

  @mouse_pitch = none
  @mouse_hold = none
}

pub fn Crossbar.choose(edit self, singer: Singer) {
  claim @strings() == Strings { ..old @strings(), singer }
  claim @resting == Strings { ..old @resting, singer }

  @resting.singer = singer
}

pub fn Crossbar.set_pitch(edit self, pitch: Pitch) {
  claim @strings() == Strings { ..old @strings(), pitch }
  claim @resting == Strings { ..old @resting, pitch }

  @resting.pitch = pitch
  @mouse_pitch = none
}

pub fn Crossbar.set_hold(edit self, hold: Hold) {
  claim @strings() == Strings { ..old @strings(), hold }
  claim @resting == Strings { ..old @resting, hold }

  @resting.hold = hold
  @mouse_hold = none
}
