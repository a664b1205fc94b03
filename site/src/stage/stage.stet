// The picture of the singer in the room.
import ../theater
import ./pose { pose_for }
import ./puppet { Puppet }

live target = pose_for(theater.show.breath, theater.strings, theater.show.sounding())
var drawn = @target

task follow_target {
  run while @drawn != @target

  var last_frame = await Window.next_frame()
  loop {
    now = await Window.next_frame()
    @drawn = @drawn.eased(@target, now - last_frame)
    last_frame = now
  }
}

// Easing never quite arrives, so this ends it once the target has stood still.
task settle {
  restart on @target

  await sleep(400ms)
  @drawn = @target
}

pub view Stage() {
  <div class="stage">
    <svg
      viewBox="-230 0 460 520"
      preserveAspectRatio="xMidYMax meet"
      role="img"
      aria-label="The singer"
    >
      <Puppet pose={@drawn}/>
    </svg>
  </div>
}
