.voices {
  display: grid;
  grid-template-columns: repeat(3, minmax(0, 1fr));
  gap: 0.75rem;
  margin: 0 0 2px;
  padding: 0;
  border: 0;
}

legend { margin-bottom: 0.5rem; padding: 0; font: 600 1.1rem var(--font-heading); }

.voice {
  display: grid;
  grid-template-columns: auto 1fr;
  align-items: center;
  grid-template-rows: auto 1fr auto auto;
  gap: 0.15rem 0.6rem;
  padding: 0.7rem 1rem;
  border: 1px solid var(--border);
  border-radius: var(--radius);
  font-weight: 400;
  cursor: pointer;
  transition: background-color 0.2s, box-shadow 0.2s;
}

.voice:hover { background: var(--card); }
.voice:has(:checked) { background: var(--card); box-shadow: 0 0 0 2px var(--foreground); }
.voice > :global(:nth-child(n + 3)) { grid-column: 1 / -1; }
.voice :global(.bar) { height: 0.75rem; margin-top: 0.35rem; }
small { align-self: start; color: var(--muted-foreground); }
.total { font: 1.1rem var(--font-heading); }
.total strong { font-size: 1.6rem; }
.shares { display: flex; justify-content: space-between; }
.shares span { color: var(--stance-text); }

@media (max-width: 46rem) {
  .voices { gap: 0.4rem; }
  .voice { position: relative; grid-template-columns: 1fr; padding: 0.5rem; }
  .voice:has(:focus-visible) { outline: 2px solid var(--ring); outline-offset: 3px; }
  input { position: absolute; inset: 0; width: 100%; height: 100%; margin: 0; opacity: 0; }
  small { display: none; }
  .total { font-size: 0.9rem; }
  .total strong { display: block; font-size: 1.35rem; }
  .shares { flex-direction: column; font-size: 0.8rem; }
}
