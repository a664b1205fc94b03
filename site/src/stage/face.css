.outline { fill: var(--ink); stroke: var(--ink); stroke-width: 10; }
.skin { fill: var(--face); stroke: none; }
.blush { fill: #ff4f6e; stroke: none; opacity: 0.33; }
.nose { fill: color-mix(in srgb, var(--face) 62%, #f0394f); stroke-width: 4; }
.shine { fill: white; stroke: none; opacity: 0.8; }
.line { fill: none; stroke-width: 7; }
.white { fill: white; stroke-width: 4; }
.pupil { fill: var(--ink); stroke: none; }
.throat { fill: #5a0f2e; stroke: none; }
.tongue { fill: #ff7b93; stroke: none; }
.teeth { fill: white; stroke: none; }
.lips { fill: none; stroke: var(--lips); stroke-width: 7; }
.eye { animation: blink 4.5s infinite; }
.draft { fill: white; stroke: #0f5c9c; stroke-width: 4; }
.gust { fill: none; stroke: white; stroke-width: 8; stroke-dasharray: 46 24; animation: rush 200ms linear infinite; }
.gust.edge { stroke: #0f5c9c; stroke-width: 14; }

@keyframes rush {
  to { stroke-dashoffset: -70; }
}

@keyframes blink {
  94%, 100% { scale: 1 1; }
  97% { scale: 1 0.1; }
}
