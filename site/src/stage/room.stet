// The recital room. It's drawn far beyond the picture's box, so it fills a stage of any shape.

// `uproar` runs from 0 to 1, and knocks the furnishings askew.
pub view Room(uproar: F64) {
  <pattern id="wallpaper" width="64" height="72" patternUnits="userSpaceOnUse">
    <path class="stripe" d="M 0 0 h 32 v 72 h -32 Z M 48 26 l 6 10 l -6 10 l -6 -10 Z"/>
  </pattern>
  <rect class="flat" x="-1500" y="-600" width="3000" height="1000" fill="url(#wallpaper)"/>
  <rect class="paneling" x="-1500" y="362" width="3000" height="100"/>
  <path class="panels" d="M -1500 408 H 1500"/>
  <circle class="spotlight" cy="250" r="228"/>
  <rect class="floor" x="-1500" y="452" width="3000" height="80"/>
  for board in -12..=12 {
    <path class="board" d="M {board * 70} 455 L {board * 96} 525"/>
  }
  <g transform="translate(-280 92) rotate({-24.0 * uproar})"><Notice/></g>
  <g transform="translate(282 70) rotate({14.0 * uproar})"><Portrait is_amused={uproar > 0.35}/></g>
  <g transform="translate(262 484)"><MusicStand/></g>
}

view Notice() {
  <path class="thin" d="M -40 30 L 0 0 L 40 30"/>
  <rect class="paper" x="-62" y="28" width="124" height="68" rx="8"/>
  <text y="58">"QUIET"</text>
  <text y="83">"PLEASE"</text>
}

// Even the composer on the wall gives in, once the tears are deep enough.
view Portrait(is_amused: Bool) {
  <path class="thin" d="M -26 28 L 0 0 L 26 28"/>
  <g transform="translate(0 84)">
    <ellipse class="gilt" rx="58" ry="68"/>
    <ellipse class="backdrop" rx="45" ry="55"/>
    <path
      class="paper fine"
      d="M -24 32 a 10 10 0 0 1 -6 -18 a 10 10 0 0 1 0 -18 C -36 -50 36 -50 30 -4 a 10 10 0 0 1 0 18 a 10 10 0 0 1 -6 18 Z"
    />
    <ellipse class="sitter fine" cy="8" rx="23" ry="28"/>
    if is_amused {
      <path class="thin" d="M -15 1 q 5 -7 10 0 M 5 1 q 5 -7 10 0"/>
      <path class="guffaw fine" d="M -11 12 h 22 a 11 13 0 0 1 -22 0 Z"/>
    } else {
      <path
        class="thin"
        d="M -16 -7 l 11 5 M 16 -7 l -11 5 M -9 2 v 3 M 9 2 v 3 M -9 23 q 9 -9 18 0"
      />
    }
  </g>
}

view MusicStand() {
  <path class="legs" d="M 0 -130 V -24 M -30 0 L 0 -24 L 30 0"/>
  <g transform="translate(0 -150) rotate(8)">
    <rect class="paper" x="-46" y="-36" width="92" height="68" rx="4"/>
    <path class="staff" d="M -36 -18 h 72 m -72 8 h 72 m -72 8 h 72 m -72 8 h 72 m -72 8 h 72"/>
    for (x, y) in [(-24, 10), (-2, 2), (20, -6)] key x {
      <path class="note fine" d="M {x + 4} {y} a 4.5 3.5 0 1 1 0 -1 v -19"/>
    }
  </g>
}

// These hang from the stage's own edges, wherever those are.
pub view Curtains() {
  <Curtain is_right={false}/>
  <Curtain is_right={true}/>
}

view Curtain(is_right: Bool) {
  <svg
    class="curtain"
    class.right={is_right}
    viewBox="0 0 120 520"
    preserveAspectRatio="none"
    aria-hidden="true"
  >
    <path class="velvet" d="M -5 -5 H 116 Q 108 210 30 330 Q 62 420 58 525 H -5 Z"/>
    <path
      class="folds"
      d="M 84 0 Q 78 190 20 322 M 52 0 Q 50 180 12 320 M 22 0 Q 24 160 4 300 M 18 346 Q 38 430 34 520 M 6 350 Q 14 440 10 520"
    />
    <rect class="gilt" x="-10" y="322" width="48" height="17" rx="8"/>
  </svg>
}
