// Whose turn it is to have the voice.
import ./burst { Strings, Syllable }
import ./cues { Cues }
import ./driver { Driver, Source }
import ./joke_laugh { JokeLaugh }
import ./playback { Playback }
import ./show { Show }
import ./takes { Beat }

pub data BurstCue { source: Source, syllable: Syllable, strings: Strings, seed: Size? = none }
pub type Cue = breath | burst(BurstCue)

// What the output is ready for.
pub data Readiness { can_take_burst: Bool, has_played_everything: Bool }

// Gives an idle singer the next thing to do. The player's breath comes first, then the keys, and
// then a joke or a take. `strings` are the player's own.
pub fn next_cue(
  edit cues: Cues,
  edit driver: Driver,
  show: Show,
  strings: Strings,
  output: Readiness,
) -> Cue? {
  // A joke or a take only gets the voice when no key wants it.
  claim before JokeLaugh.next(_) { last Cues.next returned none }
  claim before Playback.next(_, _) { last Cues.next returned none }
  claim before Playback.next_breath(_, _) { last Cues.next returned none }

  // A take's pauses go by the show's own silence.
  claim before Playback.next(_, silence) { last Show.ticks_of_silence returned silence }
  claim before Playback.next_breath(_, silence) { last Show.ticks_of_silence returned silence }

  // A joke fills any gap that the keys leave, and loses a syllable only by giving it out.
  claim if old driver is :joke(was) and not was.left.is_empty() and Cues.next called {
    result is not none
  }

  claim if old driver is :joke(was) {
    driver is :joke(now)
      and now.owes_gasp == was.owes_gasp
      and (now.left == was.left
        or (result is some(:burst(burst)) and was.left == [burst.syllable] + now.left))
  }

  if cues.wants_breath {
    // During a joke or a take, a breath also waits for an output that's off, as a burst does.
    is_held_up = driver.is_in_charge(none) and not output.can_take_burst
    if is_held_up or not output.has_played_everything { return none }
    if cues.next_breath(show.lungs.air, driver) { return :breath }
  }

  if not output.can_take_burst { return none }
  if cues.next() is some(syllable) { return :burst(BurstCue { source: :key, syllable, strings }) }
  match edit driver {
    :player | :joke_to_come => none
    :joke(laugh) => :burst(BurstCue { source: :joke, syllable: try laugh.next(), strings })
    :kept_take(playback) => {
      silence = show.ticks_of_silence()
      if output.has_played_everything and playback.next_breath(silence) { return :breath }
      :burst(cue_for(try playback.next(silence)))
    }
  }
}

fn cue_for(beat: Beat) -> BurstCue {
  BurstCue { source: :kept_take, syllable: beat.syllable, strings: beat.strings, seed: beat.seed }
}
