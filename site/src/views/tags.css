/* Tags aren't the sender's words, so they have the page's own type, and a copy leaves them out. */
.tags { font: 0.9rem / 1.3 var(--font-sans); white-space: normal; -webkit-user-select: none; user-select: none; }
.badge { display: inline-block; max-width: 100%; height: auto; margin-inline-end: 0.25rem; white-space: normal; vertical-align: 0.1em; }

/* Only a screen reader says this. */
.badge::before { content: "" / "Theme: "; }

/* An invisible grapheme joiner ties the button to the sentence's last character. Unlike a word
   joiner, it also holds where a long word has to be broken. A copy never has generated content. */
.joined { white-space: nowrap; }
.joined::before { content: "\34f"; }
.joined :global(.tag-picker) { white-space: normal; }

.tag-button {
  display: inline-flex;
  align-items: center;
  justify-content: center;
  width: 1.5rem;
  height: 1.5rem;
  min-height: 0;
  margin-block: -0.25rem;
  padding: 0;
  border-radius: 5px;
  color: var(--muted-foreground);
  vertical-align: middle;
}

.tag-button:hover, .tag-button[aria-expanded="true"] { background: var(--accent); color: var(--foreground); }
.tag-button :global(svg) { width: 0.85rem; height: 0.85rem; }
label { margin: 0 0 0.5rem; overflow-wrap: anywhere; }
.tags :global(input) { -webkit-user-select: text; user-select: text; }

/* In running text, this shows which sentence a button or a theme belongs to. */
:is(span, mark):has(+ .tags:is(:hover, :focus-within)) { text-decoration: underline dotted; text-underline-offset: 0.2em; }
