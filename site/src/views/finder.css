/* Like the reading pane, it takes its height from the chart beside it, and scrolls inside. */
.finder { display: flex; flex-direction: column; min-height: 22rem; contain: size; }
input { flex: 1 1 8rem; width: auto; min-width: 0; }
.outcome { margin-block: 0.5rem; color: var(--muted-foreground); font-size: 0.85rem; }
.scroller { flex: 1; min-height: 0; padding-inline-end: 0.5rem; overflow-y: auto; outline-offset: -2px; }
.found { display: flex; flex-wrap: wrap; align-items: baseline; gap: 0 1rem; padding-block: 0.5rem; border-top: 1px solid var(--border); }
.found p { flex: 1 1 16rem; min-width: 0; }
.found small { color: var(--muted-foreground); }
