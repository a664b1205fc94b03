.souvenirs { display: grid; grid-template-columns: repeat(3, 1fr); gap: 8px; }

button {
  flex-direction: column;
  gap: 2px;
  height: 58px;
  padding: 0;
  border: 2px solid #fff6e066;
  background: none;
  color: var(--paper);
  font-size: 0.72rem;
  font-weight: 700;
}

button:enabled:hover { background: #fff2; }
