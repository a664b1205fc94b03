.stage {
  position: relative;
  min-height: 260px;
  overflow: hidden;
  border: var(--outline);
  border-radius: 22px;
  background: #2d9c96;
}

svg {
  position: absolute;
  inset: 0;
  width: 100%;
  height: 100%;
  stroke: var(--ink);
  stroke-width: 5;
  stroke-linecap: round;
  stroke-linejoin: round;
}
