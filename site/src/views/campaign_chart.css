/* Everything shrinks with the window, so that eight discs stay on one row. */
.discs {
  --unit: clamp(0.68px, 100vw / 1480, 1px);

  display: flex;
  flex-wrap: wrap;
  justify-content: space-evenly;
  gap: calc(4 * var(--unit));
}

.disc {
  display: grid;
  flex: 1 1 auto;
  grid-template-rows: 1fr auto auto;
  justify-content: center;
  justify-items: center;
  align-items: center;
  gap: 0.1rem;
  width: auto;
  max-width: 15rem;
  padding: 0.4rem calc(5 * var(--unit));
  border-radius: var(--radius);
  text-align: center;
}

.disc:hover { background: var(--muted); }
.disc[aria-pressed="true"] { box-shadow: 0 0 0 2px var(--foreground); }
.faded:not(:hover) svg { opacity: 0.55; }
.caption { display: flex; align-items: baseline; gap: 0.4rem; }
.caption small { color: var(--muted-foreground); }
.count { font: 700 1.15rem var(--font-heading); }

.headline {
  display: -webkit-box;
  width: calc(136 * var(--unit));
  height: 2.5em;
  overflow: hidden;
  font: italic 0.9rem / 1.25 var(--font-heading);
  white-space: normal;
  -webkit-box-orient: vertical;
  -webkit-line-clamp: 2;
}

svg { width: calc(var(--size) * var(--unit)); aspect-ratio: 1; transition: opacity 0.2s; }
circle { fill: var(--paper); }
path { fill: none; stroke-linecap: round; }
path.own { stroke: var(--own-words); stroke-width: 2.8; }
path.counted { stroke: var(--stance); stroke-width: 1.4; }
path.folded { stroke: var(--folded); stroke-width: 0.7; }

@media (prefers-reduced-motion: no-preference) {
  path { transition: stroke 0.6s, stroke-width 0.6s; }
}

.legend {
  display: flex;
  flex-wrap: wrap;
  gap: 0 1rem;
  margin: 0 0 0 auto;
  padding: 0;
  color: var(--muted-foreground);
  font-size: 0.8rem;
}

.legend li { display: flex; align-items: center; gap: 0.45rem; margin: 0; }
i { width: 7px; height: 7px; border-radius: 50%; background: var(--muted-foreground); }
i.folded { width: 4px; height: 4px; background: var(--folded); }
i.own { box-shadow: 0 0 0 3px var(--own-words); }

@media (max-width: 89rem) {
  .headline { height: 3.75em; -webkit-line-clamp: 3; }
}

@media (max-width: 76rem) {
  .caption { flex-direction: column; align-items: center; gap: 0; }
}

@media (max-width: 62rem) {
  .discs { flex-wrap: nowrap; justify-content: start; padding: 2px; overflow-x: auto; }
  .disc { flex-shrink: 0; }
  .legend { margin: 0; }
}

/* A disc that's cut by the edge shows that the row scrolls. */
@media (max-width: 30rem) {
  .disc { flex-basis: 38%; }
}
