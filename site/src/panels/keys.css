.keys { display: grid; grid-template-columns: repeat(5, 1fr) 1.3fr; gap: clamp(4px, 1vw, 14px); padding-bottom: 7px; }

.key {
  display: flex;
  gap: 0.3em;
  min-width: 0;
  height: clamp(56px, 9dvh, 84px);
  padding: 0;
  border: var(--outline);
  border-radius: 20px;
  background: var(--paint);
  box-shadow: inset 0 4px #fff7, 0 7px color-mix(in srgb, var(--paint) 55%, var(--ink));
  color: var(--ink);
  font-size: clamp(1.25rem, 2.3vw, 2.2rem);
  font-weight: 800;
  touch-action: none;
  -webkit-user-select: none;
  user-select: none;
  transition: translate 50ms, box-shadow 50ms;
}

.key.down { translate: 0 6px; box-shadow: inset 0 4px #0002, 0 1px var(--ink); }

.ha { --paint: #ffcf4a; }
.hee { --paint: #ff9ec4; }
.ho { --paint: #ff9d5c; }
.heh { --paint: #9be08a; }
.hoo { --paint: #86d3f5; }
.key.breathe { --paint: white; font-size: min(1.6vw, 1.4rem); }

kbd {
  width: 1.7rem;
  padding: 0;
  border: 2px solid var(--ink);
  border-radius: 7px;
  background: var(--paper);
  color: var(--ink);
  font: 700 0.9rem/1.45rem var(--font-sans);
}

@media (max-height: 520px) and (orientation: landscape) {
  .key { height: 44px; font-size: 1.25rem; }
}

/* The six keys share one row, so as to take no height from the stage. */
@media (max-width: 1100px) {
  .key { gap: 0.2em; font-size: clamp(1rem, 5vw, 1.25rem); }
  .key.breathe { flex-direction: column; gap: 1px; font-size: clamp(0.7rem, 3.2vw, 0.9rem); line-height: 1; }
  kbd { width: 1.3rem; font-size: 0.8rem; line-height: 1rem; }
}

@media (min-width: 861px) and (max-width: 1100px) {
  .key { font-size: 1.9vw; }
}

/* Breathe keeps its letter, which the advice names. */
@media (max-width: 600px) {
  .key:not(.breathe) kbd { display: none; }
}
