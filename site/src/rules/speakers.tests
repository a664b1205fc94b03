import ./burst { Burst }
import ./show { Speaker }

// A test reads what this was asked to play from `Speaker.play.calls`.
pub data FakeSpeaker { is_working: Bool = true }

pub FakeSpeaker is Speaker {
  fn switch_on(self) {}
  fn is_on(self) -> Bool { @is_working }
  fn is_behind(self) -> Bool { false }
  fn play(self, _burst: Burst) {}
  fn silence(self) {}
}
