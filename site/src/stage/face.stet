// The face, drawn around the origin. What comes in pairs is drawn on the right, and then mirrored.
import ./pose { Pose }

pub const sides = [-1, 1]

pub view Face(pose: Pose) {
  // The same shapes are drawn twice, so that the head and the cheeks share one outline.
  <g class="outline"><Head cheeks={pose.cheeks}/></g>
  <g class="skin"><Head cheeks={pose.cheeks}/></g>
  for side in sides {
    <g transform="scale({side} 1)">
      <ellipse
        class="blush"
        cx={80.0 + 14.0 * pose.cheeks}
        cy={22.0 + 14.0 * pose.cheeks}
        rx={22.0 + 14.0 * pose.cheeks}
        ry={14.0 + 16.0 * pose.cheeks}
      />
      <Eye pose={pose}/>
    </g>
  }
  <Mouth jaw={pose.jaw} grin={pose.grin}/>
  <ellipse class="nose" cy="6" rx={19.0 + 5.0 * pose.flush} ry="15"/>
  <ellipse class="shine" cx="-6" cy="1" rx="6" ry="3.5"/>
}

view Head(cheeks: F64) {
  <ellipse rx="108" ry="116" cy="6"/>
  for side in sides {
    <circle cx={side * 108} cy="-10" r="19"/>
    <circle cx={F64(side) * (56.0 + 24.0 * cheeks)} cy="42" r={58.0 + 12.0 * cheeks}/>
  }
}

view Eye(pose: Pose) {
  live size = 22.0 + 10.0 * pose.stare
  live brow_height = -38.0 - 12.0 * pose.stare + 8.0 * pose.squint

  <g transform="translate(41 -26)">
    if pose.squint > 0.6 {
      <path class="line shut" d="M 22 -13 Q 0 -10 -17 4 Q 4 0 23 9"/>
    } else {
      <g class="eye">
        <ellipse class="white" rx={@size} ry={@size * (1.15 - pose.squint)}/>
        <g transform="translate(-3 {8.0 - 16.0 * pose.neck}) scale({1.0 - 0.45 * pose.stare})">
          <circle class="pupil" r="11"/>
          <circle class="shine" cy="-4" r="3.5"/>
        </g>
      </g>
    }
    <path
      class="line"
      d="M -18 2 Q 2 -8 22 3"
      transform="translate(2 {@brow_height}) rotate({22.0 * pose.worry})"
    />
  </g>
}

// A grin pulls the corners up and out. Without one, they're halfway down a round mouth.
fn mouth_outline(jaw: F64, grin: F64) -> Text {
  corner_x = 20.0 + 42.0 * grin + 8.0 * jaw
  corner_y = -14.0 * grin + 30.0 * jaw * (1.0 - grin)
  top = 10.0 * grin - 16.0 * jaw * (1.0 - 0.7 * grin)
  bottom = top + 92.0 * jaw
  pull = corner_x * (0.6 + 0.35 * min(2.0 * jaw, 1.0))
  "M {-corner_x} {corner_y} C {-pull} {top} {pull} {top} {corner_x} {corner_y}"
    + " C {pull} {bottom} {-pull} {bottom} {-corner_x} {corner_y} Z"
}

view Mouth(jaw: F64, grin: F64) {
  live outline = mouth_outline(jaw, grin)

  <g transform="translate(0 {58.0 - 20.0 * jaw})">
    if jaw > 0.0 {
      <clipPath id="inside-mouth"><path d={@outline}/></clipPath>
      <path class="throat" d={@outline}/>
      <g clip-path="url(#inside-mouth)">
        <ellipse class="tongue" cy="14" rx="7" ry="16" opacity={(3.0 * jaw - 1.8).clamp(0.0, 1.0)}/>
        <ellipse class="tongue" cy={20.0 + 50.0 * jaw} rx="34" ry={10.0 + 16.0 * jaw}/>
        <ellipse class="teeth" cy={-32.0 + 20.0 * grin} rx="74" ry="29"/>
      </g>
    }
    <path class="lips" d={@outline}/>
  </g>
}

// The air that rushes to the mouth during a snatched breath. Its arrows show which way it goes,
// even on a page that has its animations off.
pub view Draft() {
  for side in sides {
    <g transform="scale({side} 1)">
      <path class="gust edge" d={gusts}/>
      <path class="gust" d={gusts}/>
      <path class="draft" d="M 46 68 l 36 -24 v 48 Z"/>
    </g>
  }
}

const gusts = "M 215 0 Q 160 50 96 52 M 235 68 H 96 M 215 136 Q 160 86 96 84"
