fn parts(typed: Str) -> Text {
  joke = Joke.from_typed(typed) else return "refused"
  "{joke.setup}|{joke.punchline}"
}

test parts {
  "Boo!"                        => "|Boo!"
  "  Boo!  "                    => "|Boo!"
  "It costs 3.50 now"           => "|It costs 3.50 now"
  `He said "Stop!" Nobody did.` => `He said "Stop!"|Nobody did.`
  "One. Two?   Three! Four"     => "One. Two?   Three!|Four"
  "Wait… what?"                 => "Wait…|what?"
  "Wait... what?!"              => "Wait...|what?!"
  "“He said ‘no.’” So I left."  => "“He said ‘no.’”|So I left."
  "Who? “Me.”"                  => "Who?|“Me.”"
  "The dogs' dinner"            => "|The dogs' dinner"
  "(Really.) Yes"               => "|(Really.) Yes"
  "Why?\u{a0} Because."         => "Why?|Because."
  "Why? Because. \u{200b}"      => "Why?|Because. \u{200b}"
  "I met Dr. Who"               => "I met Dr.|Who"
}

// The pieces that the rule cares about, which random text would seldom put together.
table Piece | text: Str {
  word      | "Cow"
  accent    | "é"
  stop      | "."
  question  | "?"
  bang      | "!"
  ellipsis  | "…"
  quote     | "\""
  curly     | "”"
  space     | " "
  no_break  | "\u{a0}"
}

fn is_space(piece: Piece) -> Bool { piece is :space | :no_break }

fn follows_sentence_end(before: [Piece]) -> Bool {
  before.last() is some(last)
    and is_space(last)
    and before[..before.size - 1].last_where(it => it is not (:quote | :curly))
      is some(:stop | :question | :bang | :ellipsis)
}

fn spell(pieces: [Piece]) -> Text { unicode.trim(pieces.map(it => it.text).join("")) }

test "the punchline follows the last sentence end, and the split leaves the laugh as it was" (
  pieces: [Piece; 12],
) {
  var start = 0
  for i in 0..pieces.size {
    if follows_sentence_end(pieces[..i]) and not pieces[i..].all(is_space) { start = i }
  }

  joke = Joke.from_typed(pieces.map(it => it.text).join("")) else panic("it's short enough")
  expect joke.setup == spell(pieces[..start]) and joke.punchline == spell(pieces[start..])
  expect joke.laugh() == Joke { punchline: spell(pieces) }.laugh()
}

test "a joke is long from 100 characters, not counting spaces" {
  letter = each("a", "ё", "🤡")
  expect Joke { setup: letter.repeat(40), punchline: "{letter} ".repeat(60) }.is_long()
  expect not Joke { setup: letter.repeat(40), punchline: "{letter} ".repeat(59) }.is_long()
}
