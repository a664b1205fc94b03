// Jokes, and the laugh that each one earns.
import unicode
import ./burst { Syllable }

// `gap` is the space between the two parts, as it was typed.
pub data Joke { setup: Text = "", gap: Text = " ", punchline: Text }

pub fn Joke.text(self) -> Text { @setup + @gap + @punchline }

pub const book: List<Joke> = [
  Joke { setup: "Why did the singer climb a ladder?", punchline: "To reach the high notes!" },
  Joke { setup: "What do you call a bear with no teeth?", punchline: "A gummy bear!" },
  Joke {
    setup: "A man finds a snail on his doorstep, and carries it to the far end of the garden. Three years later, there's a knock at the door. It's the snail.",
    punchline: "“What was THAT all about?”",
  },
  Joke { setup: "What's brown and sticky?", punchline: "A stick." },
  Joke { setup: "Why couldn't the pony sing?", punchline: "She was a little horse." },
  Joke {
    setup: "Two muffins are sitting in an oven. One turns to the other and says, “Phew, it's hot in here.” The other one screams.",
    punchline: "“AAAH! A talking muffin!”",
  },
  Joke { setup: "How do you mend a broken tuba?", punchline: "With a tuba glue!" },
  Joke {
    setup: "Two fish are in a tank. One says to the other…",
    punchline: "“Do you know how to drive this thing?”",
  },
  Joke { setup: "What's Beethoven's favorite fruit?", punchline: "Ba-na-na-naaa!" },
  Joke {
    setup: "A police officer stops a car full of penguins, and tells the driver to take them to the zoo. Next day they're all back, in sunglasses.",
    punchline: "“They loved the zoo. Today it's the beach!”",
  },
]

const most_characters = 200

// By how many characters a typed joke is too long. Spaces at either end don't count.
pub fn excess(typed: Str) -> Size { max(unicode.trim(typed).char_count() - most_characters, 0) }

// The joke that someone typed, or none if it's too long.
pub fn Joke.from_typed(typed: Str) -> Joke? {
  claim (result is none) == (unicode.trim(typed).char_count() > 200)
  claim if result is some(joke) { joke.text() == unicode.trim(typed) }

  if excess(typed) > 0 { return none }
  text = unicode.trim(typed)
  end = end_of_setup(text)
  (gap, punchline) = unicode.split_prefix_where(text[end..], it => it.is_space())
  Joke { setup: text[..end], gap, punchline }
}

// The setup runs to the last sentence end that has more text after it. With none, it's empty.
fn end_of_setup(text: Str) -> Int {
  var end = 0, is_after_stop = false
  for (at, next) in unicode.char_indices(text) {
    if is_after_stop and next.is_space() and not text[at..].is_blank() { end = at }
    is_after_stop = match next {
      '.' | '?' | '!' | '…' => true
      '"' | '\'' | '”' | '’' | '»' | '›' => is_after_stop
      else => false
    }
  }

  end
}

// The longer the joke, the longer the laugh. Each word earns a burst for every two characters, on
// its first vowel.
pub fn Joke.laugh(self) -> List<Syllable> {
  claim result.size == @text().word_list().sum(word => (word.char_count() + 1) / 2)

  // A long joke earns the 50 bursts within which history.stet proves that there's a gasp.
  claim if characters_without_spaces(@text()) >= 100 { result.size >= 50 }

  proof words_earn_half(@text())
  var syllables = List<Syllable>()
  for word in @text().words() {
    syllables.grow_by(word.char_count().ceil_div(2), first_vowel(word.lower_ascii()))
  }

  syllables
}

// A long joke has to make the singer gasp.
pub fn Joke.is_long(self) -> Bool {
  claim if characters_without_spaces(@text()) >= 100 { result }

  proof words_earn_half(@text())
  @text().words().list().sum(word => word.char_count()) >= 100
}

// In UTF-8, each character has just one byte that isn't from 0x80 to 0xbf.
spec fn characters_without_spaces(text: [u8]) -> Int {
  text.count(byte => byte & 0xc0 != 0x80 and byte is not (' ' | '\t' | '\n' | '\r' | 12))
}

proof fn words_earn_half(text: [u8]) {
  decreases text.size
  claim 2 * text.word_list().sum(word => (word.char_count() + 1) / 2)
    >= characters_without_spaces(text)
  claim text.word_list().sum(word => word.char_count()) >= characters_without_spaces(text)

  start = text.word_start(0)
  prove characters_without_spaces(text[..start]) == 0
  if start == text.size { return }
  end = text.word_end(start + 1)
  char_count_is_no_less(text[start..end])
  words_earn_half(text[end..])
  prove text == text[..start] + text[start..end] + text[end..]
}

proof fn char_count_is_no_less(text: [u8]) {
  claim text.char_count() >= characters_without_spaces(text)

  if text.size > 0 { char_count_is_no_less(text[..text.size - 1]) }
}

fn first_vowel(word: Str) -> Syllable {
  for letter in word.chars {
    match letter {
      'a' => return :ha
      'e' => return :heh
      'i' => return :hee
      'o' => return :ho
      'u' => return :hoo
      else => {}
    }
  }

  :ha
}

expect Joke { setup: "Is it", punchline: "your best pun?" }.laugh()
  == [:hee, :hee, :ho, :ho, :heh, :heh, :hoo, :hoo]

expect Joke { punchline: "ёжик 🤡" }.laugh() == [:ha, :ha, :ha]
expect Joke { punchline: "  " }.laugh().is_empty()
