.takes { display: grid; grid-template-columns: repeat(auto-fill, minmax(160px, 1fr)); grid-auto-rows: minmax(50px, auto); gap: 6px 8px; }
.keep { height: auto; border: var(--outline); font-weight: 700; }
.takes > p { grid-column: 1 / -1; align-self: center; margin: 0; font-size: 0.95rem; line-height: 1.25; }
.takes > p[role="alert"] { color: var(--gold); font-weight: 700; }

.vacant { display: none; align-items: center; padding-left: 15px; border: 2px dashed #fff6e040; border-radius: 12px; color: #fff6e0a0; font-size: 0.9rem; font-weight: 700; }

.take { display: flex; height: 50px; }

.cue {
  position: relative;
  flex: 1;
  display: flex;
  align-items: center;
  gap: 5px;
  min-width: 0;
  height: auto;
  padding: 0 3px 0 5px;
  border: var(--outline);
  border-radius: 12px;
  background: var(--paper);
  color: var(--ink);
  text-align: left;
  white-space: normal;
}

.cue:hover { background: white; }
.cue:has(.playing) { background: var(--gold); }
.playing { position: absolute; top: -0.65rem; right: 0.4rem; padding: 0 0.5rem; border-radius: 1rem; background: #b3264a; color: white; font-size: 0.7rem; font-weight: 700; line-height: 1rem; }

.name { flex: 1; min-width: 0; display: -webkit-box; -webkit-box-orient: vertical; -webkit-line-clamp: 3; overflow: hidden; font-size: 0.78rem; font-weight: 700; line-height: 1.15; overflow-wrap: anywhere; }

kbd {
  flex: none;
  width: 1.5rem;
  padding: 0;
  border: 2px solid var(--ink);
  border-radius: 7px;
  background: white;
  color: var(--ink);
  font: 700 0.9rem/1.3rem var(--font-sans);
  text-align: center;
}

.tools { display: grid; gap: 2px; margin-left: 2px; }
.tools button { width: 26px; height: 24px; min-height: 0; padding: 0; border: none; border-radius: 7px; background: none; box-shadow: none; color: var(--paper); }
.tools button:hover { background: #fff2; }
.refusal { margin: 0; color: #b3264a; font-size: 0.875rem; font-weight: 700; }

/* Here there's room for every place, so a take's button never moves. */
@media (min-width: 1240px) and (min-height: 521px) {
  .takes { grid-template: 50px 50px / repeat(5, minmax(0, 1fr)); }
  .vacant { display: flex; }
  .keep:has(+ p) { grid-row: span 2; }
  .takes > p { grid-area: 1 / 2 / 3 / -1; align-self: stretch; align-content: center; border: 2px dashed #fff6e040; border-radius: 12px; text-align: center; }
}
