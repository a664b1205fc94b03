// Jokes, and the laugh that each one earns.
import unicode
import ./burst { Syllable }

// `gap` is the space between the two parts, as it was typed.
pub data Joke { setup: Text = "", gap: Text = " ", punchline: Text }

pub fn Joke.text(self) -> Text { @setup + @gap + @punchline }

pub const book: List<Joke> = [
  Joke { setup: "Why did the singer climb a ladder?", punchline: "To reach the high notes!" },
  Joke { setup: "What do you call a bear with no teeth?", punchline: "A gummy bear!" },
  Joke {
    setup: "A man finds a snail on his doorstep, and carries it to the far end of the garden. Three years later, there's a knock at the door. It's the snail.",
    punchline: "“What was THAT all about?”",
  },
  Joke { setup: "What's brown and sticky?", punchline: "A stick." },
  Joke { setup: "Why couldn't the pony sing?", punchline: "She was a little horse." },
  Joke {
    setup: "Two muffins are sitting in an oven. One turns to the other and says, “Phew, it's hot in here.” The other one screams.",
    punchline: "“AAAH! A talking muffin!”",
  },
  Joke { setup: "How do you mend a broken tuba?", punchline: "With a tuba glue!" },
  Joke {
    setup: "Two fish are in a tank. One says to the other…",
    punchline: "“Do you know how to drive this thing?”",
  },
  Joke { setup: "What's Beethoven's favorite fruit?", punchline: "Ba-na-na-naaa!" },
  Joke {
    setup: "A police officer stops a car full of penguins, and tells the driver to take them to the zoo. Next day they're all back, in sunglasses.",
    punchline: "“They loved the zoo. Today it's the beach!”",
  },
]

const most_characters = 200

// By how many characters a typed joke is too long. Spaces at either end don't count.
pub fn excess(typed: Str) -> Size { max(unicode.trim(typed).char_count() - most_characters, 0) }

// The joke that someone typed, or none if it's too long.
pub fn Joke.from_typed(typed: Str) -> Joke? {
  claim (result is none) == (unicode.trim(typed).char_count() > 200)
  claim if result is some(joke) { joke.text() == unicode.trim(typed) }

  if excess(typed) > 0 { return none }
  text = unicode.trim(typed)
  end = end_of_setup(text)
  (gap, punchline) = unicode.split_prefix_where(text[end..], it => it.is_space())
  Joke { setup: text[..end], gap, punchline }
}

// The setup runs to the last sentence end that has more text after it. With none, it's empty.
fn end_of_setup(text: Str) -> Int {
  var end = 0, is_after_stop = false
  for (at, next) in unicode.char_indices(text) {
    if is_after_stop and next.is_space() and not text[at..].is_blank() { end = at }
    is_after_stop = match next {
      '.' | '?' | '!' | '…' => true
      '"' | '\'' | '”' | '’' | '»' | '›' => is_after_stop
      else => false
    }
  }

  end
}

// The longer the joke, the longer the laugh. Each word earns a burst for every two characters, on
// its first vowel.
pub fn Joke.laugh(self) -> List<Syllable> {
  var syllables = List<Syllable>()
  for word in @text().lower_ascii().words() {
    syllables.grow_by(word.char_count().ceil_div(2), first_vowel(word))
  }

  syllables
}

fn first_vowel(word: Str) -> Syllable {
  for letter in word.chars {
    match letter {
      'a' => return :ha
      'e' => return :heh
      'i' => return :hee
      'o' => return :ho
      'u' => return :hoo
      else => {}
    }
  }

  :ha
}

expect Joke { setup: "Is it", punchline: "your best pun?" }.laugh()
  == [:hee, :hee, :ho, :ho, :heh, :heh, :hoo, :hoo]

expect Joke { punchline: "ёжик 🤡" }.laugh() == [:ha, :ha, :ha]
expect Joke { punchline: "  " }.laugh().is_empty()
