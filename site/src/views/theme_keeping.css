.keeping { margin-top: 0.75rem; padding-top: 0.75rem; border-top: 1px solid var(--border); overflow-wrap: anywhere; }
.keeping :global(.alert) { margin-block: 0.5rem 0; }
.unsaved, p { color: var(--muted-foreground); font-size: 0.85rem; }
p { margin-block: 0.5rem 0; }
