// The form that tells a typed joke or one of the book's, and stops a joke or a take.
import page { Rect }
import ../rules/jokes { Joke, book }
import ../rules/show { Speaker }
import ../stage/stage
import ../theater
import ./card

var next_in_book = 0

// The windows in which style.css puts the form below the stage, the keys and the takes.
const below_the_stage = "(max-width: 860px)"

// A typed joke empties the field, so a second click would replace it with one of the book's.
action allow_for_second_click() {
  restart if running

  await sleep(1s)
}

fn shush() {
  theater.shush()
  stage.take_focus()
}

pub view JokeForm() {
  var own_joke = ""

  // Once a joke has been refused, this counts down as it's shortened.
  var excess: Size = 0

  // Where the button was as it told the latest typed joke, if it had to scroll away.
  var told_from: Rect? = none

  fn submit() {
    Speaker.switch_on()
    if @own_joke.is_blank() {
      if not allow_for_second_click.running {
        card.tell(book[@next_in_book])
        @next_in_book = (@next_in_book + 1) % book.size
      }
    } else if Joke.from_typed(@own_joke) is some(typed) {
      card.tell(typed)
      allow_for_second_click()
      @told_from = if Window.matches_media(below_the_stage) { page.rect("#tell") } else { none }
    } else {
      @excess = jokes.excess(@own_joke)
      Window.scroll_into_view("jokes")
      return
    }

    @own_joke = ""
    @excess = 0
    stage.bring_into_sight()
  }

  <form id="jokes" class="panel jokes" aria-label="Jokes" on.submit={submit()}>
    <input
      aria-label="Your own joke"
      placeholder="Type a joke, or try one of ours"
      autocomplete="off"
      aria-invalid={@excess > 0}
      value={edit @own_joke}
      on.input={if @excess > 0 { @excess = jokes.excess(value) }}
    />
    if @excess > 0 {
      <p class="refusal" role="alert">
        "That joke is {@excess.with_noun("character", "characters")} too long."
      </p>
    }
    <div class="buttons">
      <button id="tell" class="primary">
        if @own_joke.is_blank() { "Tell a joke" } else { "Tell my joke" }
        if allow_for_second_click.running and @told_from is some(place) { <StandIn place={place}/> }
      </button>
      <button type="button" disabled={theater.driver is :player} on.click={shush()}>
        "Shush!"
      </button>
    </div>
  </form>
}

// Scrolling to the stage can bring another control under the pointer. So this unseen part of the
// button stays where the first click was, and takes the second.
view StandIn(place: Rect) {
  <span
    class="stand-in"
    style.left="{place.x}px"
    style.top="{place.y}px"
    style.width="{place.width}px"
    style.height="{place.height}px"
  ></span>
}
