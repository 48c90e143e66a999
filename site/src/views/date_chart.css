/* The margins are one thumb wide, which lines the columns up with the slider. */
.plot {
  position: relative;
  display: flex;
  height: 7rem;
  margin: 1.1rem 16px 0.2rem;
  border-top: 1px dashed var(--border);
}

.top { position: absolute; bottom: 100%; }
small { color: var(--muted-foreground); font-size: 0.75rem; }
.axis { display: flex; justify-content: space-between; }
.outside { margin-top: 0.4rem; margin-inline-end: 0.5rem; }
.outside[aria-pressed="true"] { box-shadow: 0 0 0 2px var(--foreground); }

.column { display: block; flex: 1; min-width: 0; height: 100%; min-height: 0; padding: 0 0.5px; border-radius: 0; }
.column:hover { background: var(--secondary); }
.column :global(.bar) { flex-direction: column-reverse; height: 100%; }
.column :global(.bar)::before { bottom: 0; width: 100%; height: var(--ghost); }
.column :global(.bar > span) { width: 100%; height: var(--length); }
.faded :global(.bar) { opacity: 0.25; }
