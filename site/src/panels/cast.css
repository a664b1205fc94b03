.cast { display: grid; grid-template-columns: repeat(3, 1fr); gap: 8px; }

button {
  --face: var(--skin);
  display: grid;
  justify-items: center;
  gap: 0;
  height: auto;
  padding: 5px 0 3px;
  border: var(--outline);
  border-radius: 16px;
  background: #7a3a66;
  color: var(--paper);
  font-size: 0.8rem;
  font-weight: 700;
}

button:hover { background: #8f4878; }
button[aria-pressed="true"] { background: var(--paper); color: var(--ink); }
svg { width: 58px; height: 58px; stroke: var(--ink); stroke-linecap: round; stroke-linejoin: round; }
