// Spells out the laugh, one syllable for each burst that has been heard.
import ../recital
import ../rules/burst { Burst }
import ./sliders { keep_arrows }

// The browser only redraws the passage that has changed, so a long caption stays quick to draw.
const passage_size = 150

const far_down = 100_000_000

pub view Caption() {
  live count = recital.show.heard

  task show_latest {
    restart on @count

    await next_draw()
    Window.scroll("words", 0, far_down)
  }

  <section class="caption" aria-label="Caption">
    <div
      class="words"
      role="log"
      tabindex="0"
      aria-label="The laugh"
      id="words"
      on.keydown={keep_arrows(event)}
    >
      if @count == 0 {
        <p class="invitation">"Tap a key to laugh. Hold it down to lose control."</p>
      }
      for number in 0..@count.ceil_div(passage_size) { <Passage start={number * passage_size}/> }
    </div>
    <p class="count">{@count.with_noun("burst", "bursts")}</p>
  </section>
}

view Passage(start: Int) {
  live end = min(start + passage_size, recital.show.heard)

  <div class="passage">
    for i in start..@end { <Word burst={recital.show.caption()[i]}/> }
  </div>
}

view Word(burst: Burst) {
  // An empty block starts each fit on a new line.
  if burst.opens_fit() { <div class="fit"></div> }
  <span class="syllable {burst.kind.name}" style.top="{(50 - burst.strings.pitch) / 7}px">
    {burst.spelling()}
  </span>
  " "
}
