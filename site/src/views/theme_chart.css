.panel { outline: none; }
.theme { display: grid; grid-template-columns: minmax(0, 1fr) 1.9rem; align-items: center; gap: 0.5rem; }
.theme :global(.label) { white-space: normal; overflow-wrap: anywhere; }
.note { margin-block: 0.5rem; color: var(--muted-foreground); font-size: 0.85rem; }
dialog h2 { margin-bottom: 0.75rem; overflow-wrap: anywhere; }

/* On a phone, a name and a menu beside a bar would leave it no room. */
@media (max-width: 46rem) {
  .theme :global(.bar-row) { grid-template-columns: 1fr 3rem 2.4rem; row-gap: 0; padding-block: 0.2rem; }
  .theme :global(.label) { grid-column: 1 / -1; }
}
