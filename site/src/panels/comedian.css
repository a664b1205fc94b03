.jokes { gap: 8px; padding-block: 12px; }
.buttons { display: grid; grid-template-columns: 2fr 1fr; gap: 8px; }
input { min-width: 0; }
button { font-weight: 700; }
.refusal { margin: 0; color: #b3264a; font-size: 0.875rem; font-weight: 700; }

.stand-in { position: fixed; z-index: 1; }

/* A button that shrank as it was pressed would take its fixed part along. */
button:has(.stand-in) { scale: none; }
