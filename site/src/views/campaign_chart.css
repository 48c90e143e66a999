.discs { display: flex; flex-wrap: wrap; justify-content: space-evenly; gap: 0.25rem; }

.disc {
  display: grid;
  flex: 1 1 auto;
  grid-template-rows: 1fr auto auto;
  justify-content: center;
  justify-items: center;
  align-items: center;
  gap: 0.1rem;
  width: auto;
  max-width: 15rem;
  padding: 0.4rem;
  border-radius: var(--radius);
  text-align: center;
}

.disc:hover { background: var(--muted); }
.disc[aria-pressed="true"] { box-shadow: 0 0 0 2px var(--foreground); }
.faded:not(:hover) svg { opacity: 0.4; }
.caption { display: flex; align-items: baseline; gap: 0.4rem; }
.caption small { color: var(--muted-foreground); }
.count { font: 700 1.15rem var(--font-heading); }

.headline {
  display: -webkit-box;
  width: 8.5rem;
  height: 2.5em;
  overflow: hidden;
  font: italic 0.9rem / 1.25 var(--font-heading);
  white-space: normal;
  -webkit-box-orient: vertical;
  -webkit-line-clamp: 2;
}

svg { width: var(--size); height: var(--size); transition: opacity 0.2s; }
circle { fill: var(--paper); }
path { fill: none; stroke-linecap: round; }
path.own { stroke: var(--own-words); stroke-width: 2.8; }
path.counted { stroke: var(--stance); stroke-width: 1.4; }
path.folded { stroke: var(--folded); stroke-width: 0.7; }

@media (prefers-reduced-motion: no-preference) {
  path { transition: stroke 0.6s, stroke-width 0.6s; }
}

.legend {
  display: flex;
  flex-wrap: wrap;
  gap: 0 1rem;
  margin: 0 0 0 auto;
  padding: 0;
  color: var(--muted-foreground);
  font-size: 0.8rem;
}

.legend li { display: flex; align-items: center; gap: 0.45rem; margin: 0; }
i { width: 7px; height: 7px; border-radius: 50%; background: var(--muted-foreground); }
i.folded { width: 4px; height: 4px; background: var(--folded); }
i.own { box-shadow: 0 0 0 3px var(--own-words); }

@media (max-width: 46rem) {
  .discs { flex-wrap: nowrap; justify-content: start; padding: 2px; overflow-x: auto; }
  .disc { flex: none; }
  svg { width: calc(var(--size) * 0.8); height: calc(var(--size) * 0.8); }
  .legend { margin: 0; }
}
