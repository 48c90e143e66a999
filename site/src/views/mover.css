.mover { display: flex; flex-wrap: wrap; align-items: center; gap: 0.4rem 1rem; margin-top: 1rem; }
p { flex: 1 1 16rem; margin: 0; color: var(--muted-foreground); font-size: 0.85rem; }

/* A headline is a whole sentence, of any length. */
.destination {
  display: -webkit-box;
  max-width: min(28rem, 75vw);
  margin-block: 0.3rem;
  overflow: hidden;
  white-space: normal;
  overflow-wrap: anywhere;
  -webkit-box-orient: vertical;
  -webkit-line-clamp: 3;
}
