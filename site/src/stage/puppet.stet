// The singer, from shoes to hat.
import ../rules/burst { Singer }
import ./costumes { DressedHead, Outfit }
import ./face { Draft, sides }
import ./flood { Fountains }
import ./pose { Pose }

pub view Puppet(singer: Singer, pose: Pose, is_weeping: Bool, is_breathing: Bool) {
  // The belly is as round as the lungs are full, and the neck stretches for the high notes.
  live girth = 78.0 + 58.0 * pose.belly
  live head_y = 244.0 - 44.0 * pose.neck - pose.hop

  <g
    class="puppet {singer.name}"
    style.--flush="{pose.flush * 70.0}%"
    style.--pallor="{pose.pallor * 70.0}%"
  >
    <ellipse class="shadow" cy="500" rx={@girth + 30.0} ry="13"/>
    <rect class="neck" x="-32" y={@head_y} width="64" height={380.0 - @head_y}/>
    for side in sides {
      <ellipse class="shoe" cx={side * 52} cy="492" rx="42" ry="14"/>
    }
    <g transform="translate(0 {410.0 - 0.4 * pose.hop})">
      <ellipse class="torso" rx={@girth} ry="78"/>
      <g transform="scale({@girth / 100.0} 1)"><Outfit singer={singer}/></g>
    </g>
    <g transform="translate(0 {@head_y}) rotate({pose.tilt} 0 90)">
      <DressedHead singer={singer} pose={pose}/>
      if is_weeping { <Fountains/> }
      if is_breathing { <Draft/> }
    </g>
    for side in sides {
      <g transform="scale({side} 1)">
        <Arm raised={pose.hands_up} girth={@girth} head_y={@head_y}/>
      </g>
    }
  </g>
}

// The hand holds the belly, and goes up to the mouth to help keep it shut.
view Arm(raised: F64, girth: F64, head_y: F64) {
  live hand_x = (girth - 34.0) * (1.0 - raised) + 54.0 * raised
  live hand_y = (385.0 + 0.25 * head_y) * (1.0 - raised) + (head_y + 100.0) * raised
  live sleeve = "M {0.72 * girth} 372 Q {girth + 70.0} 415 {@hand_x} {@hand_y}"

  <path class="sleeve edge" d={@sleeve}/>
  <path class="sleeve" d={@sleeve}/>
  <g transform="translate({@hand_x} {@hand_y}) rotate({55.0 * raised - 10.0})">
    <path
      class="glove"
      d="M 10 -15 Q 4 -22 -4 -30 Q -18 -34 -13 -17 Q -42 -20 -33 -7 Q -48 0 -33 7 Q -40 20 -12 19 Q 20 22 10 -15 Z M -33 -7 h 14 M -33 7 h 14"
    />
  </g>
}
