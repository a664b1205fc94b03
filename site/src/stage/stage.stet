// The picture of the singer in the room.
import ../hands
import ../recital
import ../rules/show { deepest_tears }
import ../theater
import ./flood { Bubbles, Flood, Ruler, Water }
import ./pose { pose_for }
import ./puppet { Puppet }
import ./room { Curtains, Room }

live target = pose_for(recital.show.lungs, theater.strings_on_stage, recital.show.burst_on_stage())
var drawn = @target

task follow_target {
  run while @drawn != @target

  var last_frame = await Window.next_frame()
  loop {
    now = await Window.next_frame()
    @drawn = @drawn.eased(@target, now - last_frame)
    last_frame = now
  }
}

// Easing never quite arrives, so this ends it once the target has stood still.
task settle {
  restart on @target

  await sleep(400ms)
  @drawn = @target
}

// A field would keep the letters that fire syllables, and in some browsers so would a button that's
// disabled as it's pressed.
pub fn take_focus() { Window.focus("stage") }

pub fn bring_into_sight() {
  take_focus()
  Window.scroll_into_view("stage")
}

pub view Stage(children: view()) {
  live tears = recital.show.tears
  live is_laughing = recital.show.lungs.is_bursting()

  <div
    id="stage"
    class="stage"
    tabindex="-1"
    on.pointerdown={
      hands.point(event)
      if event.button == 0 { theater.tickle(:pointer(event.id)) }
    }
    on.pointermove={hands.point(event)}
    on.pointerleave={hands.let_go()}
    on.pointerup={theater.release(:pointer(event.id))}
    on.pointercancel={theater.release(:pointer(event.id))}
    on.contextmenu.prevent={event.stop_propagation()}
  >
    <svg
      viewBox="-230 0 460 520"
      preserveAspectRatio="xMidYMax meet"
      role="img"
      aria-label="{theater.strings_on_stage.singer.billing}, on stage"
    >
      <Room uproar={F64(@tears) / F64(deepest_tears)}/>
      <Water depth={@tears} is_behind={true}/>
      <Ruler/>
      <Puppet
        singer={theater.strings_on_stage.singer}
        pose={@drawn}
        is_weeping={@is_laughing}
        is_breathing={recital.show.lungs.is_snatching()}
      />
      <Flood depth={@tears}/>
      if @is_laughing and recital.show.is_underwater() { <Bubbles/> }
    </svg>
    <Curtains/>
    <Directions/>
    <span class="sign air">"Air: {recital.show.lungs.air}"</span>
    <span class="sign depth">"Tears: {@tears / 10} cm"</span>
    children()
  </div>
}

// Signs at the edges say what the pointer does.
view Directions() {
  <div class="directions" aria-hidden="true">
    <span class="sign top">"↑ high"</span>
    <span class="sign bottom">"↓ low"</span>
    <span class="sign left">"← let it out"</span>
    <span class="sign right">"hold it in →"</span>
  </div>
}
