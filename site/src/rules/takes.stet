// A take is a laugh that has been kept, to be performed again.
import json { Json }
import unicode
import ./burst { Burst, Pause, Strings, Syllable }

pub const most_beats = 200
pub const longest_name = 24

// What the puppeteer did to make one burst. The kind isn't kept, since the lungs choose that.
pub data Beat {
  syllable: Syllable,
  strings: Strings,
  pause: Pause,
  seed: Size,
  // Takes that were stored before the singer could snatch a breath don't have this.
  breaths: List<Pause> = [],
}

pub Beat is Json

pub type Name = Text where 1 <= it.char_count() <= longest_name

// `id` tells a take from a later one in the same place, which another tab may put there.
pub data Take { id: Text, name: Name, beats: List<Beat> } where 1 <= beats.size <= most_beats
pub Take is Json

// Gives none if the fit is too long.
pub fn Take.of_fit(fit: [Burst], id: Str) -> Take? {
  require not fit.is_empty()
  claim (result is none) == (fit.size > 200)
  claim if result is some(made) {
    made.id == id and made.beats.size == fit.size and made.beats[0].pause == 0
  }

  claim if result is some(made) {
    every i, beat in made.beats {
      beat.syllable == fit[i].syllable
        and beat.strings == fit[i].strings
        and beat.seed == fit[i].seed
        and beat.breaths == fit[i].breaths
        and (i == 0
          or fit[i - 1].starts_at + fit[i - 1].kind.ticks + beat.pause == fit[i].starts_at)
    }
  }

  if fit.size > most_beats { return none }
  name = fit[..min(fit.size, 3)].map(it => "{it.spelling()}").join(" ")
  Take { id, name, beats: List.filled_by(fit.size, i => beat_of(fit, i)) }
}

fn beat_of(fit: [Burst], i: Size) -> Beat {
  pause = if i == 0 {
    0
  } else {
    fit[i].starts_at - fit[i - 1].starts_at - fit[i - 1].kind.ticks
  }

  made = fit[i]
  Beat {
    syllable: made.syllable,
    strings: made.strings,
    pause,
    seed: made.seed,
    breaths: made.breaths,
  }
}

// The name that someone typed, or none if it's blank or too long.
pub fn name_from_typed(typed: Str) -> Name? {
  claim (result is not none) == (1 <= unicode.trim(typed).char_count() <= 24)
  claim if result is some(name) { name == unicode.trim(typed) }

  Name.of(unicode.trim(typed))
}
