// Reads a joke out on a card, and then has the singer laugh at it.
import ../rules/jokes { Joke, book }
import ../theater

// Only a small stage takes any notice of the class, in card.css.
table Progress | class: Literal {
  setup        | "staying"
  punchline    | "staying"
  fading       | "fading"
  gone         | "gone"
}

// A child needs about this long to read each character.
const reading_time = 55ms
const least_punchline_time = 3500ms

// The singer takes this long to get the joke, so the punchline is seen before the laugh is heard.
const time_to_get_it = 700ms

const fade_time = 400ms

// A joke with more characters than this gets a wider card and smaller type, to fit on the stage.
const most_for_large_type = 110

// These are of the latest joke. Its card is there for as long as that's under way.
var joke = book[0]
var progress = Progress.setup

pub action tell(next: Joke) {
  restart if running

  theater.begin_joke()
  @joke = next
  @progress = :setup
  await sleep(reading_time * next.setup.char_count())
  @progress = :punchline
  await sleep(time_to_get_it)
  theater.laugh_at(next)

  // An animation can't keep this time, since reduced motion turns them all off.
  punchline_time = max(reading_time * next.punchline.char_count(), least_punchline_time)
  await sleep(punchline_time - time_to_get_it)
  @progress = :fading
  await sleep(fade_time)
  @progress = :gone
}

// Shush!, a take or Start over can stop a joke at any point.
task stop_telling {
  run while not theater.driver.is_joke()

  tell.stop()
}

pub view JokeCard() {
  live is_shown = theater.driver.is_joke()

  <div role="status">
    if @is_shown {
      <p
        class="joke {@progress.class}"
        class.wordy={@joke.text().char_count() > most_for_large_type}
        style.--fade-time="{fade_time.ms()}ms"
      >
        "{@joke.setup} " if @progress != :setup { <strong>{@joke.punchline}</strong> }
      </p>
    }
  </div>
}
