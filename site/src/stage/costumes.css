path, circle, ellipse, rect { stroke-width: 4; }
.blonde { fill: #ffc233; }
.curl { fill: #42201f; }
.red { fill: #e23b56; }
.ivory { fill: #fffaf0; }
.steel { fill: #b4c4d6; }
.gilt { fill: var(--gold); }
.silk { fill: #463a63; }
.glint { fill: none; stroke: white; stroke-width: 7; }
.rivets { fill: none; stroke-width: 7; stroke-dasharray: 0.1 26.8; }
.propeller { animation: whirl 700ms ease-in-out infinite alternate; }

@keyframes whirl {
  to { scale: -1 1; }
}
