// What each singer wears. The colors of their skin and clothes are in style.css.
import ../rules/burst { Singer }
import ./face { Face, sides }
import ./pose { Pose }

pub view DressedHead(singer: Singer, pose: Pose) {
  // A hat jumps higher than the head that it's on.
  live hat = "translate(0 {-0.6 * max(pose.hop, 0.0)}) rotate({-0.4 * pose.tilt})"

  match singer {
    :diva => {
      <Braids swing={pose.hop + 22.0 * pose.cheeks}/>
      <Face pose={pose}/>
      <g transform={@hat}><Helmet/></g>
    }
    :baron => {
      <Face pose={pose}/>
      <Whiskers twitch={pose.jaw - pose.cheeks}/>
      <g transform={@hat}><TopHat/></g>
    }
    :pip => {
      <Curls/>
      <Face pose={pose}/>
      <g transform={@hat}><Beanie/></g>
    }
  }
}

view Braids(swing: F64) {
  for side in sides {
    <g transform="scale({side} 1) translate(108 -50) rotate({-14.0 - 0.8 * swing})">
      <path class="blonde" d="M 0 140 l -20 42 q 20 12 40 0 Z"/>
      for knot in [4, 3, 2, 1, 0] {
        <ellipse class="blonde" cy={knot * 30} rx={27 - 2 * knot} ry="22"/>
      }
      <rect class="red" x="-16" y="136" width="32" height="14" rx="7"/>
    </g>
  }
}

view Helmet() {
  for side in sides {
    <g transform="scale({side} 1)">
      <path class="ivory" d="M 62 -128 Q 112 -128 122 -182 Q 158 -112 88 -92 Z"/>
      <path class="blonde" d="M 40 -92 Q 76 -76 104 -36 Q 114 -66 96 -90 Z"/>
    </g>
  }
  <path class="steel" d="M -94 -90 C -84 -176 84 -176 94 -90 Z"/>
  <path class="glint" d="M -56 -124 q 14 -14 34 -16"/>
  <path class="gilt" d="M -98 -96 Q 0 -120 98 -96 L 101 -76 Q 0 -100 -101 -76 Z"/>
  <path class="rivets" d="M -80 -90 Q 0 -107 82 -90"/>
}

view Whiskers(twitch: F64) {
  for side in sides {
    <g transform="scale({side} 1)">
      <path
        class="ivory"
        d="M 80 -84 q 40 -10 38 14 q 18 12 0 24 q 0 20 -18 10 q -6 -30 -20 -48 Z"
      />
      <path
        class="ivory"
        d="M 0 0 C 26 -16 52 16 82 -14 C 80 28 24 28 0 12 Z"
        transform="translate(0 22) rotate({-9.0 * twitch})"
      />
    </g>
  }
}

view TopHat() {
  <path class="silk" d="M -62 -100 L -72 -176 Q 0 -190 72 -176 L 62 -100 Z"/>
  <path class="red" d="M -65 -126 Q 0 -134 65 -126 L 62 -100 H -62 Z"/>
  <path
    class="silk"
    d="M -104 -102 Q 0 -112 104 -102 Q 112 -86 92 -84 Q 0 -92 -92 -84 Q -112 -86 -104 -102 Z"
  />
}

view Curls() {
  for curl in -3..=3 {
    <circle class="curl" cy="-108" r="32" transform="rotate({curl * 22})"/>
  }
}

view Beanie() {
  <path d="M 0 -146 V -170"/>
  <path class="red" d="M -80 -88 C -76 -168 76 -168 80 -88 Q 0 -100 -80 -88 Z"/>
  <path class="gilt" d="M 0 -148 Q -34 -134 -32 -93 Q 0 -95 32 -93 Q 34 -134 0 -148 Z"/>
  <path class="ivory propeller" d="M 0 -172 c 60 -26 60 26 0 0 c -60 -26 -60 26 0 0 Z"/>
}

// This is drawn over a torso that's centered on the origin, and 200 units wide.
pub view Outfit(singer: Singer) {
  match singer {
    :diva => {
      <path class="gilt" d="M -98 14 Q 0 42 98 14 L 90 34 Q 0 62 -90 34 Z"/>
      <circle class="red" cy="38" r="16"/>
      for pearl in -3..=3 {
        <circle class="ivory" cx={pearl * 15} cy={-40 - 3 * pearl * pearl} r="8"/>
      }
    }
    :baron => {
      <path class="ivory" d="M -42 -70 Q 0 -84 42 -70 Q 36 20 0 56 Q -36 20 -42 -70 Z"/>
      <path class="red" d="M 0 -52 l 30 -14 v 30 Z l -30 -14 v 30 Z"/>
      <path class="rivets" d="M 0 -20 V 36"/>
    }
    :pip => {
      <path
        class="ivory"
        d="M -98 -16 Q 0 8 98 -16 L 100 4 Q 0 28 -100 4 Z M -95 26 Q 0 50 95 26 L 82 46 Q 0 68 -82 46 Z"
      />
      <path class="ivory" d="M 0 -70 Q -20 -26 -52 -66 L -30 -78 Z Q 20 -26 52 -66 L 30 -78 Z"/>
    }
  }
}
