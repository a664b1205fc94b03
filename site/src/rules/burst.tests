fn spellings(syllable: Syllable, lips: Lips) -> Text {
  Kind.all.map(kind => "{Burst { syllable, kind, lips }.spelling()}").join(" ")
}

test "each kind of burst has its own spelling" {
  expect spellings(:ho, each(:open, :clenched)) == "HO ho hyo snork BWOOH hhhoh HOOOH"
}

test "sealed lips hide the vowel" {
  expect spellings(:hee, :sealed) == "HMPH hm mmf sngk PFEEE fffs HEEEP"
}

test "no two open bursts are spelled alike" {
  words = Syllable.all.map(syllable => spellings(syllable, :open)).join(" ")
  expect Set.of(words.split(' ').list()).size == 35
}
