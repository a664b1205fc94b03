// Tells a joke, and has the singer laugh at it.
import page { Rect }
import ../rules/jokes { Joke, book }
import ../rules/show { Speaker }
import ../stage/stage
import ../theater

// Only a small stage takes any notice of this, in comedian.css.
type CardState = staying | fading | gone

var joke = book[0]
var has_landed = false
var card_state = CardState.staying
var next_in_book = 0

// A child needs about this long to read each letter.
const reading_time = 55ms
const least_punchline_time = 3500ms

// The windows in which style.css puts the form below the stage, the keys and the takes.
const below_the_stage = "(max-width: 860px)"

action tell(next: Joke) {
  restart if running

  @joke = next
  @has_landed = false
  take_card_away.stop()
  @card_state = :staying
  theater.begin_joke()
  await sleep(reading_time * next.setup.char_count())
  @has_landed = true
  take_card_away(max(reading_time * next.punchline.char_count(), least_punchline_time))
  await sleep(700ms)
  theater.laugh_at(next)
}

// Shush!, a take or Start over can stop a joke at any point.
task stop_telling {
  run while not theater.driver.is_joke()

  tell.stop()
}

// An animation can't keep this time, since reduced motion turns them all off.
action take_card_away(delay: Duration) {
  restart if running

  await sleep(delay)
  @card_state = :fading
  await sleep(400ms)
  @card_state = :gone
}

// A typed joke empties the field, so a second click would replace it with one of the book's.
action allow_for_second_click() {
  restart if running

  await sleep(1s)
}

fn shush() {
  theater.shush()
  stage.take_focus()
}

pub view JokeForm() {
  var own_joke = ""

  // Once a joke has been refused, this counts down as it's shortened.
  var excess: Size = 0

  // Where the button was as it told the latest typed joke, if it had to scroll away.
  var told_from: Rect? = none

  fn submit() {
    Speaker.switch_on()
    if @own_joke.is_blank() {
      if not allow_for_second_click.running {
        tell(book[@next_in_book])
        @next_in_book = (@next_in_book + 1) % book.size
      }
    } else if Joke.from_typed(@own_joke) is some(typed) {
      tell(typed)
      allow_for_second_click()
      @told_from = if Window.matches_media(below_the_stage) { page.rect("#tell") } else { none }
    } else {
      @excess = jokes.excess(@own_joke)
      Window.scroll_into_view("jokes")
      return
    }

    @own_joke = ""
    @excess = 0
    stage.bring_into_sight()
  }

  <form id="jokes" class="panel jokes" aria-label="Jokes" on.submit={submit()}>
    <input
      aria-label="Your own joke"
      placeholder="Type a joke, or try one of ours"
      autocomplete="off"
      aria-invalid={@excess > 0}
      value={edit @own_joke}
      on.input={if @excess > 0 { @excess = jokes.excess(value) }}
    />
    if @excess > 0 {
      <p class="refusal" role="alert">
        "That joke is {@excess.with_noun("character", "characters")} too long."
      </p>
    }
    <div class="buttons">
      <button id="tell" class="primary">
        if @own_joke.is_blank() { "Tell a joke" } else { "Tell my joke" }
        if allow_for_second_click.running and @told_from is some(place) { <StandIn place={place}/> }
      </button>
      <button type="button" disabled={theater.driver is :player} on.click={shush()}>
        "Shush!"
      </button>
    </div>
  </form>
}

// Scrolling to the stage can bring another control under the pointer. So this unseen part of the
// button stays where the first click was, and takes the second.
view StandIn(place: Rect) {
  <span
    class="stand-in"
    style.left="{place.x}px"
    style.top="{place.y}px"
    style.width="{place.width}px"
    style.height="{place.height}px"
  ></span>
}

pub view JokeCard() {
  <div role="status">
    if theater.driver.is_joke() {
      <p class="joke {@card_state.name}" class.wordy={@joke.text().char_count() > 110}>
        "{@joke.setup} " if @has_landed { <strong>{@joke.punchline}</strong> }
      </p>
    }
  </div>
}
