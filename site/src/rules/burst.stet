// One burst of laughter, and how the caption spells it.
import json { Json }
import ./lungs { Air, Hold, Kind, Lips }

pub table Syllable | shortcut: Str | loud: Str | giggle: Str | snort: Str | blast: Str | wheeze: Str
    | gasp: Str {
  ha  | "A" | "HA"  | "hya" | "snark"  | "BWAAH" | "hhhah" | "HAAAH"
  hee | "S" | "HEE" | "tee" | "sneerk" | "PFEEE" | "hhhee" | "HEEEP"
  ho  | "D" | "HO"  | "hyo" | "snork"  | "BWOOH" | "hhhoh" | "HOOOH"
  heh | "F" | "HEH" | "keh" | "snerk"  | "PFEHH" | "hhheh" | "HEHHH"
  hoo | "G" | "HOO" | "woo" | "snoork" | "PFOOO" | "hhhoo" | "WHOOP"
}

// From the bottom of a singer's range to the top.
pub type Pitch = Int where 0 <= it <= 100

pub table Singer | billing: Str {
  diva           | "The Diva"
  baron          | "The Baron"
  pip            | "Little Pip"
}

// What the puppeteer has chosen, apart from the syllable.
pub data Strings { singer: Singer = :diva, pitch: Pitch = 50, hold: Hold = 0 }

pub Syllable is Json
pub Singer is Json
pub Strings is Json

// In ticks. A longer silence would have ended the fit.
pub type Pause = Int where 0 <= it < 250

pub data Burst {
  syllable: Syllable,
  kind: Kind,
  lips: Lips = :open,
  strings: Strings = Strings {},
  // The air that was left just before it.
  air: Air = 100,
  is_underwater: Bool = false,
  // When it started, in ticks from the start of its fit.
  starts_at: Size = 0,
  // This picks its hiss and its waver, which differ from one burst to the next.
  seed: Size = 0,
  // How far into the pause before it each snatched breath started.
  breaths: List<Pause> = [],
}

pub fn Burst.opens_fit(self) -> Bool { @starts_at == 0 }

// The bursts from the last one that opens a fit.
pub fn latest_fit(bursts: [Burst]) -> [Burst] {
  claim result.size <= bursts.size and result == bursts[bursts.size - result.size..]
  claim every i in 0..result.size { (result[i].starts_at == 0) == (i == 0) }
  claim result.is_empty() == every past in bursts { past.starts_at > 0 }

  bursts[(bursts.find_last_where(it => it.opens_fit()) else bursts.size)..]
}

// How far the mouth is shut, from 0 to 1.
pub fn Burst.closure(self) -> F64 {
  match @lips {
    :open => 0.0
    :clenched => F64(@strings.hold - 15) / 100.0
    :sealed => 1.0
  }
}

pub fn Burst.spelling(self) -> Str {
  // It's one word, so a reader can count the bursts.
  claim not result.is_empty() and result.bytes.all(letter => letter is 'a'..='z' | 'A'..='Z')

  if @lips == :sealed and hummed(@kind) is some(hum) { return hum }
  match @kind {
    :belly => @syllable.loud
    :chuckle => @syllable.name
    :giggle => @syllable.giggle
    :snort => @syllable.snort
    :blast => @syllable.blast
    :wheeze => @syllable.wheeze
    :gasp => @syllable.gasp
  }
}

// No vowel gets through sealed lips. A blast or a gasp forces them open.
table hummed(kind: Kind) -> Str? {
  :belly          => "HMPH"
  :chuckle        => "hm"
  :giggle         => "mmf"
  :snort          => "sngk"
  :wheeze         => "fffs"
  :blast or :gasp => none
}
