.caption {
  position: relative;
  border: var(--outline);
  border-radius: 18px;
  background: var(--paper);
  color: var(--ink);
}

.words {
  align-content: safe center;
  height: 5.6rem;
  padding: 0.5rem 1rem;
  overflow: hidden auto;
  font-size: clamp(1.05rem, 2vw, 1.4rem);
  font-weight: 700;
  line-height: 2.25rem;
  word-spacing: 0.1em;
}

.invitation { display: grid; place-items: center; height: 100%; margin: 0; line-height: 1.3; text-align: center; }

/* A passage clips what it holds, so the padding leaves room for the words that jump. */
.passage { margin: -0.5rem -1rem; padding: 0.5rem 1rem; contain: content; }

.syllable {
  position: relative;
  display: inline-block;
  color: color-mix(in srgb, var(--kind) 58%, #180818);
  line-height: 1;
  animation: pop 160ms ease-out;
}

.belly { font-size: 1.25em; }
.giggle { rotate: -7deg; }
.snort { rotate: 4deg; }
.blast { font-size: 1.5em; line-height: 0.7; rotate: -3deg; }
.wheeze { font-size: 0.9em; font-style: italic; font-weight: 400; letter-spacing: 0.08em; }
.gasp { font-style: italic; letter-spacing: 0.14em; }

.count {
  position: absolute;
  top: -0.9rem;
  right: 1rem;
  margin: 0;
  padding: 0 0.6rem;
  border-radius: 1rem;
  background: var(--ink);
  color: var(--paper);
  font-size: 0.75rem;
  font-weight: 700;
}

@media (max-height: 520px) and (orientation: landscape) {
  .words { height: 3.25rem; }
  .invitation { font-size: 1rem; line-height: 1.1; }
}

@keyframes pop {
  from { scale: 1.7; }
}
