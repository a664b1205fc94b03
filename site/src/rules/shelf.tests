import ./burst { Strings }
import ./takes { Beat }

fn named(name: Name) -> Take {
  Take { id: name, name, beats: [Beat { syllable: :ha, strings: Strings {}, pause: 0, seed: 0 }] }
}

fn names_on(shelf: Shelf) -> Text { shelf.places.map(it => "{it?.name else "-"}").join("") }

test "a take gets the lowest free place, and a tenth is refused" {
  var shelf = Shelf()
  for name in "abcdefghi".chars { _ = shelf.keep(named("{name}")) }
  expect shelf.keep(named("j")) fails ShelfFull {}
  shelf.delete(6, "g")
  shelf.delete(3, "d")
  expect shelf.keep(named("k")) == 3 and names_on(shelf) == "abckef-hi"
}

test "a take that has gone can't be renamed or deleted, and the one in its place is spared" {
  var shelf = Shelf()
  _ = shelf.keep(named("b"))
  shelf.rename(0, "a", "c")
  shelf.delete(0, "a")
  expect names_on(shelf) == "b--------"
  shelf.rename(0, "b", "c")
  expect names_on(shelf) == "c--------"
}

test "takes read back as they were stored" (takes: List<Take>) {
  var shelf = Shelf()
  for made in takes[..min(takes.size, 9)] { _ = shelf.keep(made) }
  expect json.try_decode<Shelf>(json.encode(shelf)) == shelf
}
