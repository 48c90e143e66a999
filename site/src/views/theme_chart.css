.panel { outline: none; }
.theme { display: grid; grid-template-columns: minmax(0, 1fr) 1.9rem; align-items: center; gap: 0.5rem; }
.theme :global(.label) { white-space: normal; overflow-wrap: anywhere; }
.note { margin-block: 0.5rem; color: var(--muted-foreground); font-size: 0.85rem; }
h2 { overflow-wrap: anywhere; }
