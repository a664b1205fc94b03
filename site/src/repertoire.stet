// The takes, which the browser stores for all of its tabs. They aren't in a `storage.slot`, since
// that goes on showing a change that the browser has refused, and saves it with the next one.
import json
import page
import storage
import ./rules/burst { Burst }
import ./rules/shelf { Place, Shelf, ShelfFull }
import ./rules/takes { Name, Take }

const storage_key = "takes"

// This is only ever read from the browser, so the page can't show a take that wasn't stored.
var stored: Text? = Storage.get(:local, storage_key)
fn read_again() { @stored = Storage.get(:local, storage_key) }
live other_tabs = storage.watch(storage_key, on.outside_change: read_again())

// A tab that's frozen hears nothing from the others.
task catch_up {
  loop {
    await Window.wait_for(["visibilitychange"])
    read_again()
  }
}

live readable: Shelf? = if @stored is some(text) { json.try_decode<Shelf>(text) } else { Shelf() }
pub live is_unreadable = @readable is none
pub live shelf = @readable else Shelf()

// Returns false if the browser wouldn't store the change.
fn change<E>(make_change: fn(edit Shelf) fails E) -> Bool {
  // News of another tab's change may still be on its way.
  read_again()
  var changed = copy @shelf
  make_change(edit changed)
  if changed == @shelf { return true }

  // What can't be read is set aside, in case someone can mend it.
  if @is_unreadable and not Storage.set(:local, "{storage_key}.unread", @stored) { return false }
  is_stored = Storage.set(:local, storage_key, json.encode(changed))
  read_again()
  is_stored
}

pub type Keeping = kept | too_long | no_place | not_stored

pub fn keep(fit: [Burst]) -> Keeping {
  made = Take.of_fit(fit, page.uuid()) else return :too_long
  is_stored = change(it => { _ = it.keep(made) }) catch ShelfFull(_) { return :no_place }
  if is_stored { :kept } else { :not_stored }
}

// These return false if the browser wouldn't store the change.
pub fn rename(place: Place, id: Str, name: Name) -> Bool {
  change(it => it.rename(place, id, name))
}

pub fn delete(place: Place, id: Str) -> Bool { change(it => it.delete(place, id)) }
