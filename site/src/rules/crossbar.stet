// Where the puppeteer has put the strings. Each control moves only what it's for.
import ./breath { Hold }
import ./burst { Pitch, Singer, Strings }

// A mouse holds the strings only while it's over the stage. If it left them at the stage's edge,
// then reaching for a button would always change the voice.
pub type Crossbar {
  // Where the strings go when the mouse lets go.
  pub readonly resting: Strings = Strings {},
  under_mouse: Strings? = none,
}

pub fn Crossbar.new() -> Crossbar { Crossbar {} }

pub fn Crossbar.strings(self) -> Strings { @under_mouse else @resting }

pub fn Crossbar.hover(edit self, pitch: Pitch, hold: Hold) {
  claim @strings() == Strings { ..old @strings(), pitch, hold }
  claim @resting == old @resting

  @under_mouse = Strings { ..@strings(), pitch, hold }
}

pub fn Crossbar.let_go(edit self) {
  claim @strings() == old @resting and @resting == old @resting

  @under_mouse = none
}

pub fn Crossbar.choose(edit self, singer: Singer) {
  claim @strings() == Strings { ..old @strings(), singer }
  claim @resting == Strings { ..old @resting, singer }

  @leave_at(Strings { ..@resting, singer })
}

pub fn Crossbar.set_pitch(edit self, pitch: Pitch) {
  claim @strings() == Strings { ..old @strings(), pitch }
  claim @resting == Strings { ..old @resting, pitch }

  @leave_at(Strings { ..@strings(), pitch })
}

pub fn Crossbar.set_hold(edit self, hold: Hold) {
  claim @strings() == Strings { ..old @strings(), hold }
  claim @resting == Strings { ..old @resting, hold }

  @leave_at(Strings { ..@strings(), hold })
}

fn Crossbar.leave_at(edit self, take chosen: Strings) {
  @resting = chosen
  @under_mouse = none
}
