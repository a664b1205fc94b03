// The nine places that takes are kept in. The page numbers them from 1.
import json { Json }
import ./takes { Name, Take }

pub const place_count = 9
pub type Place = Int where 0 <= it < place_count

pub type Shelf { pub readonly places: List<Take?> }
  claim @places.size == 9

  // Until a take is deleted, it stays in its place and only its name can change.
  claim every method except [delete] {
    every place, before in old @places {
      if before is some(was) {
        @places[place] is some(now) and now.id == was.id and now.beats == was.beats
      }
    }
  }

pub Shelf is Json { is_saved = true }

pub fn Shelf.new() -> Shelf {
  claim result.is_empty()

  Shelf { places: List.filled(place_count, none) }
}

pub fn Shelf.is_empty(self) -> Bool { @places.all(it => it is none) }

pub fn Shelf.has(self, place: Place, id: Str) -> Bool {
  @places[place] is some(kept) and kept.id == id
}

pub data ShelfFull {}

// Puts the take in the lowest place that's free.
pub fn Shelf.keep(edit self, made: Take) -> Place {
  claim fails == every before in old @places { before is not none }
  claim if fails { identical(self, old self) }
  claim if succeeds {
    old @places[result] is none
      and (every lower in 0..result { old @places[lower] is not none })
      and every i in 0..9 {
        @places[i] == if i == result { some(made) } else { old @places[i] }
      }
  }

  place = @places.find_where(it => it is none) else fail ShelfFull {}
  @places[place] = made
  place
}

// This and `delete` do nothing if the take has already gone.
pub fn Shelf.rename(edit self, place: Place, id: Str, name: Name) {
  claim every i, before in old @places {
    if before is some(was) and i == place and was.id == id {
      @places[i] == Take { ..was, name }
    } else {
      @places[i] == before
    }
  }

  if edit @places[place] is some(kept) and kept.id == id { kept.name = name }
}

pub fn Shelf.delete(edit self, place: Place, id: Str) {
  claim every i, before in old @places {
    if before is some(was) and i == place and was.id == id {
      @places[i] is none
    } else {
      @places[i] == before
    }
  }

  if @has(place, id) { @places[place] = none }
}
