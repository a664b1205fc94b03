// The tears: as they leave the eyes, and as they fill the room.
import ../rules/show { Depth, deepest_tears }
import ./face { sides }

const floor_y = 520.0

fn surface_y(depth: Int) -> F64 { floor_y - F64(depth) / 5.0 }

// This is drawn on the face.
pub view Fountains() {
  for side in sides {
    <g class="fountain" transform="scale({side} 1)">
      <path d="M 70 -22 Q 175 -130 245 110"/>
      <path d="M 70 -18 Q 150 -60 195 120"/>
    </g>
  }
}

// These rise from the mouth, once it's under the tears.
pub view Bubbles() {
  for bubble in -3..=3 {
    <g transform="translate(0 285) rotate({bubble * 22})">
      <circle
        class="bubble"
        r={9 + bubble * bubble % 7}
        style.animation-delay="{(bubble * 3).floor_mod(7) * -100}ms"
      />
    </g>
  }
}

pub view Ruler() {
  <g class="ruler" transform="translate(-300 0)">
    <rect x="-20" y={surface_y(deepest_tears) - 12.0} width="46" height="330" rx="4"/>
    for depth in 250..=deepest_tears by 250 {
      <path d="M 16 {surface_y(depth)} h 10"/>
      <text x="12" y={surface_y(depth)}>"{depth / 10}"</text>
    }
  </g>
}

const waves = "M -1600 0 q 20 -9 40 0" + " t 40 0".repeat(80) + " V 340 H -1600 Z"

pub view Flood(depth: Depth) {
  live surface = surface_y(depth)

  // The toys lie on the floor until there's enough to float them.
  <g class="tide" class.afloat={@surface < 490.0} style.translate="0 {min(@surface, 490.0)}px">
    <g transform="translate(-205 0)"><Duck/></g>
    <g transform="translate(340 0)"><Boat/></g>
  </g>
  <Water depth={depth}/>
  if depth >= 700 { <Fish/> }
}

// Most of the color is in the water behind the singer, so that the face can still be seen.
pub view Water(depth: Depth, is_behind: Bool = false) {
  <g
    class="tide {if is_behind { "backwater" } else { "water" }}"
    class.dry={depth == 0}
    style.translate="0 {surface_y(depth)}px"
  >
    <path class="waves" d={waves}/>
  </g>
}

view Duck() {
  <g class="toy">
    <path class="orange" d="M 24 -40 q 20 0 18 5 q -4 8 -20 4 Z"/>
    <path
      class="yellow"
      d="M 0 -22 a 17 17 0 1 1 22 0 C 40 -8 28 10 0 10 C -26 10 -36 -6 -36 -26 Q -20 -16 0 -22 Z"
    />
    <path class="detail" d="M 16 -39 v 2 M -14 -8 q 10 12 24 -2"/>
  </g>
}

view Boat() {
  <path
    class="toy white"
    d="M -22 -16 L 0 -50 L 22 -16 Z M 0 -50 V -16 M -44 -20 L 0 -14 L 44 -20 L 26 8 H -26 Z"
  />
}

view Fish() {
  <g class="fish">
    <path
      class="orange"
      d="M -20 0 l -20 -15 v 30 Z M -24 0 C -6 -26 24 -20 32 0 C 24 20 -6 26 -24 0 Z"
    />
    <path class="detail" d="M 17 -5 v 1 M 16 6 q 6 4 11 0"/>
  </g>
}
