.letter { width: 42rem; }
.heading { display: flex; align-items: start; justify-content: space-between; gap: 1rem; }
h2 { margin: 0; font: 600 1.5rem var(--font-heading); overflow-wrap: anywhere; }
.facts { display: flex; flex-wrap: wrap; gap: 0 1rem; margin-block: 0.25rem 0.75rem; color: var(--muted-foreground); }

.sheet {
  margin: 0;
  padding: 1.25rem;
  border: 1px solid var(--border);
  border-radius: 3px;
  background: var(--paper);
  font: 1.1rem / 1.5 var(--font-heading);
}

.counting { display: grid; grid-template-columns: auto 1fr; gap: 0.25rem 1rem; margin: 1rem 0 0; }
dt { color: var(--muted-foreground); font-size: inherit; }
dt, dd { margin: 0; }
