meter {
  display: block;
  width: 100%;
  height: 16px;
  overflow: hidden;
  border: 2px solid var(--ink);
  border-radius: 8px;
  background: white;
  appearance: none;
}

#air { --level: #38aeea; }
#pressure { --level: #ff6259; }
meter::-webkit-meter-inner-element { display: block; }
meter::-webkit-meter-bar { height: 12px; border: 0; border-radius: 0; background: none; }
meter::-webkit-meter-optimum-value { min-height: 12px; border-radius: 0; background: var(--level); }
meter::-moz-meter-bar { background: var(--level); }

svg { width: 100%; max-width: 360px; margin: 4px auto 0; }
text { fill: var(--ink); font-size: 13px; font-weight: 700; text-anchor: middle; dominant-baseline: central; }
.axis { font-weight: 400; }
.patch rect { fill: var(--kind); fill-opacity: 0.35; stroke: var(--paper); stroke-width: 2; }
.patch.next rect { fill-opacity: 1; }
.marker { fill: white; stroke: var(--ink); stroke-width: 4; }
