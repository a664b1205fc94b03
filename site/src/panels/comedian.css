.jokes { gap: 8px; padding-block: 12px; }
.buttons { display: grid; grid-template-columns: 2fr 1fr; gap: 8px; }
input { min-width: 0; }
button { font-weight: 700; }
.refusal { margin: 0; color: #b3264a; font-size: 0.875rem; font-weight: 700; }
