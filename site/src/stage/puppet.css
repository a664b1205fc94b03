.puppet {
  /* Pressure turns the face red, and a lack of air turns it blue. */
  --face: color-mix(in srgb, color-mix(in srgb, var(--skin), #ff4040 var(--flush)), #7f9dff var(--pallor));
}

.shadow { fill: var(--ink); stroke: none; opacity: 0.25; }
.neck { fill: color-mix(in srgb, var(--face) 85%, var(--ink)); }
.shoe { fill: #b3264a; }
.torso { fill: var(--clothes); }
.sleeve { fill: none; stroke: var(--clothes); stroke-width: 25; }
.sleeve.edge { stroke: var(--ink); stroke-width: 35; }
.glove { fill: white; stroke-width: 4; }
