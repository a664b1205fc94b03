@import "stet/look";

@palette { color: #b3264a }

:root {
  --ink: #33162e;
  --paper: #fff6e0;
  --gold: #ffcf4a;
  --outline: 3px solid var(--ink);
  --radius: 12px;
  --font-sans: ui-rounded, "Arial Rounded MT Bold", "Trebuchet MS", "DejaVu Sans", sans-serif;
  --font-heading: "Cooper Black", Georgia, "DejaVu Serif", serif;
}

body { min-height: 100dvh; background: #3d1838 radial-gradient(circle at 40% 30%, #6a2750, #3d1838 75%); }

main {
  display: grid;
  grid-template: auto 1fr / minmax(0, 1fr) 310px;
  gap: 10px 16px;
  max-width: 1640px;
  margin: auto;
  padding: 10px 20px 14px;
  background: none;
  color: var(--paper);
}

main > header { grid-column: 1 / -1; display: flex; align-items: center; gap: 0 16px; min-height: 46px; }

.prompter { flex: 1; margin: 0; font-size: 0.95rem; line-height: 1.25; text-align: right; }

/* Trouble with the sound stays in sight, however the page is scrolled. */
.prompter[role="alert"] {
  position: fixed;
  inset: 8px 10px auto;
  z-index: 1;
  width: fit-content;
  margin-left: auto;
  padding: 0.2em 0.9em;
  border: var(--outline);
  border-radius: 1em;
  background: var(--gold);
  color: var(--ink);
  font-weight: 700;
  text-align: center;
  pointer-events: none;
}

.house { display: grid; grid-template-columns: minmax(0, 1fr); gap: 12px; align-self: start; }

/* The stage, the caption and the keys always fit the window together. */
.theater { display: grid; grid-template: 1fr auto auto / minmax(0, 1fr); gap: 12px; height: clamp(440px, 100dvh - 80px, 1000px); }

aside { display: flex; flex-direction: column; gap: 10px; }

.panel { display: grid; gap: 2px; padding: 10px 14px; border: var(--outline); border-radius: 18px; background: var(--paper); color: var(--ink); }
.panel input[type="range"] { width: 100%; margin: 0; }

:focus-visible:not(.panel *, dialog *) { outline-color: var(--gold); }
.toasts { --toasts-inset: 0.5rem 1rem auto auto; }
main:has(.prompter[role="alert"]) .toasts { --toasts-inset: 2.75rem 1rem auto auto; }
.toast { color: var(--ink); }

.reading { display: flex; justify-content: space-between; margin: 0; font-size: 0.875rem; font-variant-numeric: tabular-nums; }
.reading > :first-child { font-size: inherit; font-weight: 700; }

@media (min-width: 861px) {
  .house { position: sticky; top: 10px; }
}

/* In a short window, the takes go below the other controls, so as not to push the stage away. */
@media (min-width: 861px) and (max-height: 520px) {
  .house { display: contents; }
  .theater { grid-row: 2 / span 2; position: sticky; top: 10px; }
  .takes { grid-area: 3 / 2; }
}

/* In a large window, the stage gives up enough room for the two rows of takes to fit as well. */
@media (min-width: 1240px) and (min-height: 680px) {
  .theater { height: min(100dvh - 198px, 1000px); }
}

@media (max-width: 860px) {
  main { grid-template-columns: minmax(0, 1fr); padding-inline: 10px; }
  main > header { flex-wrap: wrap; }
  .prompter { flex-basis: 100%; font-size: min(0.95rem, 3.4vw); text-align: left; }
  .theater { height: clamp(330px, 100dvh - 130px, 100vw + 200px); }
}

/* In a short window, the caption and the keys also shrink, to leave room for the stage. */
@media (max-height: 520px) and (orientation: landscape) {
  .theater { gap: 8px; height: max(240px, 100dvh - 76px); }
}

h1 { margin: 0; color: var(--gold); font-size: clamp(1.3rem, 3vw, 2.1rem); font-weight: 800; text-shadow: 0 3px var(--ink); }

.diva { --skin: #ffd2a8; --clothes: #9a4fd6; --lips: #c2184a; }
.baron { --skin: #e8ae7c; --clothes: #463a63; --lips: var(--ink); }
.pip { --skin: #b5764c; --clothes: #f2792b; --lips: var(--ink); }

/* Each kind of burst has one color, wherever it's shown. */
.belly { --kind: #ffa53d; }
.chuckle { --kind: #e8c840; }
.giggle { --kind: #ff8fc0; }
.snort { --kind: #86d36c; }
.blast { --kind: #ff6259; }
.wheeze { --kind: #b9a2f5; }
.gasp { --kind: #5cc1f2; }

@media (prefers-reduced-motion: reduce) {
  * { animation: none !important; }
}
