// Who drives the laugh. The player's keys can cut in on a joke or a take, but those two never mix.
import ./joke_laugh { JokeLaugh }
import ./playback { Playback }

// A joke is `joke_to_come` while it's being read out, until its laugh starts.
pub type Driver = player | joke_to_come | joke(JokeLaugh) | kept_take(Playback)

// What gave the cue for a burst.
pub type Source = key | joke | kept_take

pub fn Driver.is_joke(self) -> Bool { self is :joke_to_come | :joke(_) }

// Whether the laugh is out of the player's hands. `voice` cued the burst that's under way, if any.
pub fn Driver.is_in_charge(self, voice: Source?) -> Bool {
  match self {
    :player | :joke_to_come => false
    :joke(laugh) => not laugh.is_done() or voice == :joke
    :kept_take(_) => true
  }
}
