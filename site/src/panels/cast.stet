// The choice of singer.
import ../hands
import ../rules/burst { Singer }
import ../stage/costumes { DressedHead }
import ../stage/pose { Pose }

pub view Cast() {
  <div class="cast" role="group" aria-label="Singer">
    for singer in Singer.all {
      <button
        class={singer.name}
        aria-pressed={singer == hands.strings.singer}
        on.click={hands.choose(singer)}
      >
        <svg viewBox="-160 -195 320 330" aria-hidden="true">
          <DressedHead singer={singer} pose={Pose { grin: 0.8, neck: 0.5 }}/>
        </svg>
        {singer.billing}
      </button>
    }
  </div>
}
