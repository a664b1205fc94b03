.stage {
  position: relative;
  overflow: hidden;
  border: var(--outline);
  border-radius: 22px;
  background: #2d9c96;
  outline: none;
  cursor: pointer;
  touch-action: none;
  -webkit-user-select: none;
  user-select: none;
}

svg {
  position: absolute;
  inset: 0;
  width: 100%;
  height: 100%;
  stroke: var(--ink);
  stroke-width: 5;
  stroke-linecap: round;
  stroke-linejoin: round;
}

.directions { position: absolute; inset: 0; pointer-events: none; }

.sign {
  position: absolute;
  padding: 0.1em 0.7em;
  border-radius: 1em;
  background: #33162ed0;
  font-size: clamp(0.65rem, 1.2vw, 0.85rem);
  font-weight: 700;
}

.air { top: 6px; left: 8px; background: #0f5c9c; }
.depth { top: 6px; right: 8px; background: #0f5c9c; }
.top { top: 6px; left: 50%; translate: -50%; }
.bottom { bottom: 4px; left: 50%; translate: -50%; }
.left { top: 56%; left: 6px; translate: 0 -50%; }
.right { top: 56%; right: 6px; translate: 0 -50%; }
