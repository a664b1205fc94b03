// Children often click twice. The first click tells a typed joke and empties the field, so a second
// would tell one of the book's instead, or press whatever has scrolled under the pointer.
import page { Rect }

const longest_gap = 1s

// `place` is where the button was, if it's about to scroll away.
data FirstClick { place: Rect? }

var first_click: FirstClick? = none
pub live is_expected = @first_click is not none

// Call this as a typed joke is told, before the page scrolls to the stage.
pub action expect_on(button: Text) {
  restart if running

  @first_click = FirstClick { place: place_below_stage(button) }
  await sleep(longest_gap)
  @first_click = none
}

// A button that's beside the stage is in sight with it, and has no need of a stand-in.
fn place_below_stage(button: Str) -> Rect? {
  (place, stage) = (try page.rect(button), try page.rect("#stage"))
  if place.x < stage.x + stage.width { place } else { none }
}

// This unseen part of the button stays where the first click was, and takes the second.
pub view StandIn() {
  if @first_click?.place is some(place) {
    <span
      class="stand-in"
      style.left="{place.x}px"
      style.top="{place.y}px"
      style.width="{place.width}px"
      style.height="{place.height}px"
    ></span>
  }
}
