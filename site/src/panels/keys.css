.keys { display: grid; grid-template-columns: repeat(5, 1fr); gap: clamp(6px, 1vw, 14px); padding-bottom: 7px; }

.key {
  display: flex;
  gap: 0.4em;
  min-width: 0;
  height: clamp(56px, 9dvh, 84px);
  padding: 0;
  border: var(--outline);
  border-radius: 20px;
  background: var(--paint);
  box-shadow: inset 0 4px #fff7, 0 7px color-mix(in srgb, var(--paint) 55%, var(--ink));
  color: var(--ink);
  font-size: clamp(1.25rem, 2.8vw, 2.2rem);
  font-weight: 800;
  touch-action: none;
  -webkit-user-select: none;
  user-select: none;
  transition: translate 50ms, box-shadow 50ms;
}

.key.down { translate: 0 6px; box-shadow: inset 0 4px #0002, 0 1px var(--ink); }

.ha { --paint: #ffcf4a; }
.hee { --paint: #ff9ec4; }
.ho { --paint: #ff9d5c; }
.heh { --paint: #9be08a; }
.hoo { --paint: #86d3f5; }

kbd {
  width: 1.7rem;
  padding: 0;
  border: 2px solid var(--ink);
  border-radius: 7px;
  background: var(--paper);
  color: var(--ink);
  font: 700 0.9rem/1.45rem var(--font-sans);
}

@media (max-width: 600px) {
  kbd { display: none; }
}

@media (max-height: 520px) and (orientation: landscape) {
  .key { height: 44px; font-size: 1.25rem; }
}
