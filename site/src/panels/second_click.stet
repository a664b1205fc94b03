// Children often click twice. The first click tells a typed joke and empties the field, so a second
// would tell one of the book's instead, or press whatever has scrolled under the pointer.
import page { Rect }

const longest_gap = 1s

// The windows in which style.css puts the form below the stage. A test checks that the two agree.
// Measuring the layout instead would send every test of a typed joke to Chromium, which is slow.
const below_the_stage = "(max-width: 860px)"

// `place` is where the button was, if it's about to scroll away.
data FirstClick { place: Rect? }

var first_click: FirstClick? = none
pub live is_expected = @first_click is not none

// Call this as a typed joke is told, before the page scrolls to the stage.
pub action expect_on(button: Text) {
  restart if running

  place = if Window.matches_media(below_the_stage) { page.rect(button) } else { none }
  @first_click = FirstClick { place }
  await sleep(longest_gap)
  @first_click = none
}

// This unseen part of the button stays where the first click was, and takes the second.
pub view StandIn() {
  if @first_click?.place is some(place) {
    <span
      class="stand-in"
      style.left="{place.x}px"
      style.top="{place.y}px"
      style.width="{place.width}px"
      style.height="{place.height}px"
    ></span>
  }
}
