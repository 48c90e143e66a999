.own-words { display: flex; flex-direction: column; min-height: 0; }
header { display: flex; flex-wrap: wrap; align-items: baseline; gap: 0.3rem 0.6rem; padding: 0.8rem 1rem 0.5rem; }
header small { color: var(--muted-foreground); }
header .end { align-self: center; margin: 0; margin-inline-start: auto; font-size: 0.85rem; }
.scroller { flex: 1; padding-inline: 1rem; overflow-y: auto; outline-offset: -2px; }
.remark { margin: 0; padding-block: 0.7rem; border-top: 1px solid var(--border); outline-offset: 2px; }
blockquote + blockquote, .original + blockquote { margin-top: 0.35rem; }
.original { margin: 0; color: var(--muted-foreground); font-size: 0.78rem; font-style: italic; overflow-wrap: anywhere; }

figcaption {
  display: flex;
  flex-wrap: wrap;
  align-items: baseline;
  gap: 0 0.75rem;
  margin-top: 0.35rem;
  color: var(--muted-foreground);
  font-size: 0.78rem;
  overflow-wrap: anywhere;
}

figcaption button { font-size: inherit; }

@media (max-width: 46rem) {
  .scroller { flex: none; max-height: 24rem; }
}
