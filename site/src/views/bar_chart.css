.bar-row {
  display: grid;
  grid-template-columns: 6.5rem 1fr 3rem 2.4rem;
  align-items: center;
  gap: 0.5rem;
  width: calc(100% + 1rem);
  min-height: 1.7rem;
  margin-inline: -0.5rem;
  padding: 0 0.5rem;
  border-radius: 5px;
  font-variant-numeric: tabular-nums;
}

.bar-row:hover { background: var(--secondary); }
.bar-row[aria-pressed="true"] { background: var(--accent); font-weight: 600; }
.faded :global(.bar) { opacity: 0.3; }
.label { overflow: hidden; text-align: start; text-overflow: ellipsis; white-space: nowrap; }
.count, .share { text-align: end; }
.share { color: var(--muted-foreground); }
