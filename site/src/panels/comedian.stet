// The form that tells a typed joke or one of the book's, and stops a joke or a take.
import ../rules/jokes { Joke, book }
import ../rules/show { Speaker }
import ../stage/stage
import ../theater
import ./card
import ./second_click { StandIn }

var next_in_book = 0

fn shush() {
  theater.shush()
  stage.take_focus()
}

pub view JokeForm() {
  var own_joke = ""

  // Once a joke has been refused, this counts down as it's shortened.
  var excess: Size = 0

  fn submit() {
    Speaker.switch_on()
    if @own_joke.is_blank() {
      if not second_click.is_expected {
        card.tell(book[@next_in_book])
        @next_in_book = (@next_in_book + 1) % book.size
      }
    } else if Joke.from_typed(@own_joke) is some(typed) {
      card.tell(typed)
      second_click.expect_on("#tell")
    } else {
      @excess = jokes.excess(@own_joke)
      Window.scroll_into_view("jokes")
      return
    }

    @own_joke = ""
    @excess = 0
    stage.bring_into_sight()
  }

  <form id="jokes" class="panel jokes" aria-label="Jokes" on.submit={submit()}>
    <input
      aria-label="Your own joke"
      placeholder="Type a joke, or try one of ours"
      autocomplete="off"
      aria-invalid={@excess > 0}
      value={edit @own_joke}
      on.input={if @excess > 0 { @excess = jokes.excess(value) }}
    />
    if @excess > 0 {
      <p class="refusal" role="alert">
        "That joke is {@excess.with_noun("character", "characters")} too long."
      </p>
    }
    <div class="buttons">
      <button id="tell" class="primary">
        if @own_joke.is_blank() { "Tell a joke" } else { "Tell my joke" }
        <StandIn/>
      </button>
      <button type="button" disabled={theater.driver is :player} on.click={shush()}>
        "Shush!"
      </button>
    </div>
  </form>
}
