/* The pane takes its height from the charts beside it, and scrolls inside. */
.reader {
  display: grid;
  grid-template: minmax(0, 1fr) / minmax(0, 4fr) minmax(0, 5fr);
  min-height: 36rem;
  padding: 0;
  overflow: hidden;
  outline: none;
  contain: size;
}

.about { padding: 0.8rem 1rem; overflow-y: auto; border-inline-end: 1px solid var(--border); }
header { display: flex; align-items: baseline; gap: 0.6rem; margin-bottom: 0.4rem; }
.lead { margin-block: 0.75rem; color: var(--muted-foreground); }
.twin, .moved { margin-block: 0.5rem; padding: 0.5rem 0.7rem; border-radius: 6px; background: var(--paper); font-size: 0.85rem; }
.twin button { font-size: inherit; }
.method { margin: 0; padding-inline-start: 1.2rem; color: var(--muted-foreground); font-size: 0.88rem; }
.method li { margin-block: 0.4rem; }
.makeup { display: block; margin: 0; }
.makeup div { display: flex; align-items: baseline; justify-content: space-between; gap: 1rem; padding-block: 0.4rem; border-bottom: 1px solid var(--border); }
.makeup dt { color: var(--foreground); font-size: 1rem; font-weight: 400; }
.makeup dd { margin: 0; font: 700 1.5rem var(--font-heading); }

@media (max-width: 62rem) {
  .reader { order: -1; }
}

@media (max-width: 46rem) {
  .reader { display: block; min-height: 0; contain: none; }
  .about { border-inline-end: 0; border-bottom: 1px solid var(--border); }
}
