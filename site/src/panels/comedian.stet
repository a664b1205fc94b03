// Tells a joke, and has the singer laugh at it.
import ../recital
import ../rules/jokes { Joke, book }
import ../rules/show { Speaker }
import ../theater

var joke = book[0]
var has_landed = false
var next_in_book = 0

// A child needs about this long to read each letter.
const reading_time = 55ms

action tell(next: Joke) {
  restart if running

  @joke = next
  @has_landed = false
  theater.hush()
  await sleep(reading_time * next.setup.char_count())
  @has_landed = true
  await sleep(700ms)
  theater.amuse(next)
  await until not theater.cues.is_amused() and recital.show.breath.is_free()
}

// Stops any joke or take that's under way.
pub fn stop() {
  tell.stop()
  theater.hush()

  // The button that was pressed is about to be disabled, and some browsers then swallow its keys.
  Window.focus("stage")
}

pub view JokeForm() {
  var own_joke = ""

  // Once a joke has been refused, this counts down as it's shortened.
  var excess: Size = 0

  fn submit() {
    Speaker.switch_on()
    if @own_joke.is_blank() {
      tell(book[@next_in_book])
      @next_in_book = (@next_in_book + 1) % book.size
    } else if Joke.from_typed(@own_joke) is some(typed) {
      tell(typed)
    } else {
      @excess = jokes.excess(@own_joke)
      Window.scroll_into_view("jokes")
      return
    }

    @own_joke = ""
    @excess = 0

    // The field would go on taking the letters that fire syllables.
    Window.focus("stage")
    Window.scroll_into_view("stage")
  }

  <form id="jokes" class="panel jokes" aria-label="Jokes" on.submit={submit()}>
    <input
      aria-label="Your own joke"
      placeholder="Type a joke, or try one of ours"
      autocomplete="off"
      aria-invalid={@excess > 0}
      value={edit @own_joke}
      on.input={if @excess > 0 { @excess = jokes.excess(value) }}
    />
    if @excess > 0 {
      <p class="refusal" role="alert">
        "That joke is {@excess.with_noun("character", "characters")} too long."
      </p>
    }
    <div class="buttons">
      <button class="primary">
        if @own_joke.is_blank() { "Tell a joke" } else { "Tell my joke" }
      </button>
      <button
        type="button"
        disabled={not tell.running and theater.playing_id is none}
        on.click={stop()}
      >
        "Shush!"
      </button>
    </div>
  </form>
}

pub view JokeCard() {
  <div role="status">
    if tell.running {
      <p class="joke" class.wordy={@joke.text().char_count() > 110}>
        "{@joke.setup} " if @has_landed { <strong>{@joke.punchline}</strong> }
      </p>
    }
  </div>
}
