.gauge { height: 16px; overflow: hidden; border: 2px solid var(--ink); border-radius: 8px; background: white; }
.gauge div { height: 100%; }

svg { width: 100%; max-width: 360px; margin: 4px auto 0; }
text { fill: var(--ink); font-size: 13px; font-weight: 700; text-anchor: middle; dominant-baseline: central; }
.axis { font-weight: 400; }
.patch rect { fill: var(--kind); fill-opacity: 0.35; stroke: var(--paper); stroke-width: 2; }
.patch.next rect { fill-opacity: 1; }
.marker { fill: white; stroke: var(--ink); stroke-width: 4; }
