// The laughs that have been kept.
import icons { Icon }
import widgets/toasts
import ../recital
import ../repertoire
import ../rules/burst { latest_fit }
import ../rules/shelf { Place, place_count }
import ../rules/takes { Take, most_beats }

fn keep() {
  refusal: Text = match repertoire.keep(latest_fit(recital.show.caption())) {
    :kept => return
    :too_long => "That laugh is too long. A take can have {most_beats} bursts at most."
    :no_place => "All {place_count} places are full. Delete a take to make room."
    :not_stored => "The laugh couldn't be kept, since this browser wouldn't store it."
  }

  toasts.show(refusal, kind: :error)
}

pub view Takes() {
  <section class="takes" aria-label="Takes">
    <button class="primary keep" disabled={recital.show.heard == 0} on.click={keep()}>
      <Icon name={icons.bookmark}/>"Keep laugh"
    </button>
    if repertoire.is_unreadable {
      <p role="alert">"The takes that this browser stored can't be read. You can keep new ones."</p>
    } else if repertoire.shelf.is_empty() {
      <p>"Play a laugh, and press Keep laugh. Its number key will play it again."</p>
    } else {
      for place in 0..place_count {
        if repertoire.shelf.places[place] is some(kept) {
          <TakeButtons key={kept.id} place={place} kept={kept}/>
        } else {
          <div class="vacant" aria-hidden="true">"{place + 1}"</div>
        }
      }
    }
  </section>
}

view TakeButtons(place: Place, kept: Take) {
  <div class="take">
    <div class="cue"><kbd>"{place + 1}"</kbd>" "<span class="name">{kept.name}</span></div>
  </div>
}
