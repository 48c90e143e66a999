.filter-bar {
  position: sticky;
  top: 0;
  z-index: 5;
  display: flex;
  align-items: center;
  gap: 0.5rem;
  height: 2.9rem;
  margin-inline: -4px;
  padding-inline: 4px;
  overflow-x: auto;
  background: var(--paper);
  outline: none;
  white-space: nowrap;
}

.filter-bar > * { flex: none; margin: 0; }
.filter-bar > select { width: auto; min-height: 0; height: 1.9rem; margin-inline-start: auto; padding-block: 0; }
.filter { border-radius: 1rem; }

@media (max-width: 46rem) {
  .muted { display: none; }
}
