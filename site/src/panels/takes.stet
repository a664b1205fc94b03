// The laughs that have been kept.
import icons { Icon }
import widgets/dialog
import widgets/shortcuts
import widgets/toasts
import ../recital
import ../repertoire
import ../rules/burst { latest_fit }
import ../rules/shelf { Place, place_count }
import ../rules/takes { Take, longest_name, most_beats, name_from_typed }
import ../stage/stage
import ../theater

live commands = List.filled_by(place_count, place => shortcuts.Command {
  id: place,
  label: "Play take {place + 1}",
  keys: "{place + 1}",
})

live playing_id: Text? = if theater.driver is :kept_take(playback) { playback.of.id } else { none }

var listener = shortcuts.Listener()

pub fn key_down(event: KeyEvent) {
  if @listener.press(as_digit(event), @commands) is some(place) and not event.repeat { play(place) }
}

// The top row goes by where its keys are, since a French keyboard's digits need a second hand.
fn as_digit(event: KeyEvent) -> KeyEvent {
  KeyEvent { ..event, key: event.code.strip_prefix("Digit") else event.key }
}

expect as_digit(KeyEvent { key: "é", code: "Digit2" }).key == "2"
expect as_digit(KeyEvent { key: "2", code: "Numpad2" }).key == "2"

fn play(place: Place) {
  kept = repertoire.shelf.places[place] else return
  theater.play(kept)
  stage.bring_into_sight()
}

fn keep() {
  refusal: Text = match repertoire.keep(latest_fit(recital.show.caption())) {
    :kept => return
    :too_long => "That laugh is too long. A take can have {most_beats} bursts at most."
    :no_place => "All {place_count} places are full. Delete a take to make room."
    :not_stored => "The laugh couldn't be kept, since this browser wouldn't store it."
  }

  toasts.show(refusal, kind: :error)
}

action ask_to_delete(place: Place, kept: Take) {
  skip if running

  question = "Delete take {place + 1}, “{kept.name}”?"
  if not await dialog.confirm(question, accept: "Delete", is_destructive: true) { return }
  if not repertoire.delete(place, kept.id) {
    toasts.show(
      "The take couldn't be deleted, since this browser wouldn't store the change.",
      kind: :error,
    )
  }
}

// It may be another tab that deletes it.
task stop_deleted_take {
  run while @playing_id is some(id) and not repertoire.shelf.places.any(it => it?.id == id)

  theater.shush()
}

pub view Takes() {
  <section class="takes" aria-label="Takes">
    <button class="primary keep" disabled={recital.show.heard == 0} on.click={keep()}>
      <Icon name={icons.bookmark}/>"Keep laugh"
    </button>
    if repertoire.is_unreadable {
      <p role="alert">"The takes that this browser stored can't be read. You can keep new ones."</p>
    } else if repertoire.shelf.is_empty() {
      <p>"Play a laugh, and press Keep laugh. Its number key will play it again."</p>
    } else {
      for place in 0..place_count {
        if repertoire.shelf.places[place] is some(kept) {
          <TakeButtons key={kept.id} place={place} kept={kept}/>
        } else {
          <div class="vacant" aria-hidden="true">"{place + 1}"</div>
        }
      }
    }
  </section>
}

view TakeButtons(place: Place, kept: Take) {
  var is_renaming = false

  <div class="take">
    <button class="cue" aria-keyshortcuts="{place + 1}" on.click={play(place)}>
      <kbd>"{place + 1}"</kbd>" "<span class="name" title={kept.name}>{kept.name}</span>
      if @playing_id == kept.id { " "<span class="playing">"playing"</span> }
    </button>
    <div class="tools">
      <button aria-label="Rename take {place + 1}" title="Rename" on.click={@is_renaming = true}>
        <Icon name={icons.pencil}/>
      </button>
      <button
        aria-label="Delete take {place + 1}"
        title="Delete"
        on.click={ask_to_delete(place, kept)}
      >
        <Icon name={icons.trash}/>
      </button>
    </div>
    if @is_renaming {
      <Renaming place={place} kept={kept} on.close={@is_renaming = false}/>
    }
  </div>
}

view Renaming(place: Place, kept: Take, on.close) {
  var typed: Text = kept.name
  var refusal: Text? = none

  fn submit() {
    name = name_from_typed(@typed) else {
      @refusal = "A name needs 1 to {longest_name} characters, not counting spaces at either end."
      return
    }

    if repertoire.rename(place, kept.id, name) {
      on.close()
    } else {
      @refusal = "The take couldn't be renamed, since this browser wouldn't store the change."
    }
  }

  <dialog.Dialog aria-label="Rename" on.close={on.close()}>
    <form on.submit={submit()}>
      <label>
        "Name of take {place + 1}"
        <input
          autofocus
          autocomplete="off"
          aria-invalid={@refusal is not none}
          value={edit @typed}
        />
      </label>
      if @refusal is some(refusal) { <p class="refusal" role="alert">{refusal}</p> }
      <footer>
        <button type="button" on.click={on.close()}>"Cancel"</button>
        <button class="primary">"Rename"</button>
      </footer>
    </form>
  </dialog.Dialog>
}
