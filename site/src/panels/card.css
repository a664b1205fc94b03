.joke {
  position: absolute;
  top: 36px;
  left: 8px;
  max-width: 31%;
  margin: 0;
  padding: 0.6em 0.9em;
  border: var(--outline);
  border-radius: 4px 20px 20px;
  background: white;
  box-shadow: 0 5px #33162e55;
  color: var(--ink);
  font-size: clamp(0.8rem, min(1.35vw, 2.6dvh), 1.25rem);
  line-height: 1.3;
  overflow-wrap: anywhere;
  pointer-events: none;
}

strong { display: block; color: #b3264a; font-size: 1.1em; }

/* This leaves room for the longest joke that can be typed, even in capitals. */
.wordy { max-width: 36%; padding: 0.4em 0.7em; font-size: clamp(0.75rem, min(1.25vw, 2.4dvh), 1.25rem); line-height: 1.2; }
.wordy strong { font-size: 1em; }

/* A small stage has no room for a long joke beside the singer. */
@media (max-width: 860px), (max-height: 520px), (max-width: 1100px) and (max-height: 600px) {
  .joke { inset: auto 6px 8px; max-width: none; border-radius: 16px; }
  .wordy { font-size: clamp(0.7rem, 3.1vmin, 0.8rem); }
  strong { font-size: 1em; }

  /* Here the card covers the tears, so it goes once there's been time to read it. */
  .fading { animation: leave var(--fade-time) forwards; }
  .gone { opacity: 0; visibility: hidden; }
}

@keyframes leave {
  to { opacity: 0; }
}
