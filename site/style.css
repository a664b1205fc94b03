@import "stet/look";

@palette { color: #b3264a }

:root {
  --ink: #33162e;
  --paper: #fff6e0;
  --gold: #ffcf4a;
  --outline: 3px solid var(--ink);
  --radius: 12px;
  --font-sans: ui-rounded, "Arial Rounded MT Bold", "Trebuchet MS", "DejaVu Sans", sans-serif;
  --font-heading: "Cooper Black", Georgia, "DejaVu Serif", serif;
}

body { min-height: 100dvh; background: #3d1838 radial-gradient(circle at 40% 30%, #6a2750, #3d1838 75%); }

main { display: grid; grid-template-rows: auto 1fr; min-height: 100dvh; gap: 12px; max-width: 1500px; margin: auto; padding: 12px 20px 16px; background: none; color: var(--paper); }

h1 { margin: 0; color: var(--gold); font-size: clamp(1.3rem, 3vw, 2.1rem); font-weight: 800; text-shadow: 0 3px var(--ink); }

/* Each kind of burst has one color, wherever it's shown. */
.belly { --kind: #ffa53d; }
.chuckle { --kind: #e8c840; }
.giggle { --kind: #ff8fc0; }
.snort { --kind: #86d36c; }
.blast { --kind: #ff6259; }
.wheeze { --kind: #b9a2f5; }
.gasp { --kind: #5cc1f2; }

@media (prefers-reduced-motion: reduce) {
  * { animation: none !important; }
}
