.summary { margin: 0 0 0.5rem; }

.wording {
  margin: 0;
  padding: 0.6rem 0.5rem;
  border: 1px solid var(--border);
  border-radius: 3px;
  background: var(--paper);
  list-style: none;
}

.wording:empty { display: none; }
li { margin: 0; padding: 0.35rem 0.5rem; border-radius: 5px; }
li.focused { background: var(--card); box-shadow: 0 0 0 2px var(--foreground); }
.fate { display: flex; flex-wrap: wrap; gap: 0 0.75rem; color: var(--muted-foreground); font-size: 0.78rem; }
.fate button { font-size: inherit; }
