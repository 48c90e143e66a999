@import "stet/look";

@palette { color: #33506b; gray: warm; buttons: ink }

:root {
  --font-heading: "Iowan Old Style", Charter, Georgia, "Liberation Serif", serif;
  --radius: 10px;
  --paper: light-dark(#f6f3ec, #161513);
  --ghost-color: light-dark(#e7e2d7, #393631);
  --folded: light-dark(#bdb6a8, #625d55);
  --own-words: light-dark(#fce694, #6e5812);
  --highlight: light-dark(#fdeaa0, #5c4a10);
}

/* Color means stance everywhere on the page, apart from the yellow of a sender's own words. */
[data-stance="support"] { --stance: light-dark(#15877f, #3bb8ad); --stance-text: light-dark(#0c6b64, #5fd0c5); }
[data-stance="mixed"] { --stance: light-dark(#9384cf, #a598e0); --stance-text: light-dark(#63539f, #bdb2ee); }
[data-stance="unstated"] { --stance: light-dark(#9b968c, #8b867d); --stance-text: var(--muted-foreground); }
[data-stance="oppose"] { --stance: light-dark(#dd6a30, #ee8550); --stance-text: light-dark(#a84413, #f6a077); }

body { background: var(--paper); }
.page { max-width: 90rem; margin-inline: auto; padding: 1rem clamp(0.75rem, 2.5vw, 2rem) 3rem; }

.masthead { display: flex; flex-wrap: wrap; align-items: end; justify-content: space-between; gap: 0.5rem 1rem; margin-bottom: 0.75rem; }
.masthead hgroup { display: flex; flex: 1 1 20rem; flex-flow: row wrap; align-items: baseline; gap: 0 1rem; min-width: 0; }
.masthead .eyebrow { width: 100%; }
.subtitle { margin: 0; color: var(--muted-foreground); }
.masthead h1 { margin: 0; font-size: 2rem; line-height: 1.15; overflow-wrap: anywhere; }

.eyebrow {
  display: flex;
  align-items: center;
  gap: 0.4rem;
  margin: 0;
  color: var(--muted-foreground);
  font: 600 0.72rem var(--font-sans);
  letter-spacing: 0.07em;
  text-transform: uppercase;
}

h3.eyebrow { margin-block: 1.25rem 0.4rem; }

.panel {
  min-width: 0;
  padding: 0.8rem 1rem;
  border: 1px solid var(--border);
  border-radius: var(--radius);
  background: var(--card);
}

.panel > header { display: flex; flex-wrap: wrap; align-items: baseline; gap: 0.1rem 0.6rem; margin-bottom: 0.4rem; }
.panel h2 { margin: 0; font: 600 1.15rem var(--font-heading); }
.panel > header small { color: var(--muted-foreground); }

.workspace { display: grid; grid-template-columns: minmax(22rem, 1fr) 2fr; gap: 0.75rem; margin-block: 0.75rem; }
.charts { display: grid; align-content: start; gap: 0.75rem; min-width: 0; }

@media (max-width: 62rem) {
  .workspace { grid-template-columns: minmax(0, 1fr); }
}

.bar { position: relative; display: flex; height: 0.9rem; transition: opacity 0.2s; }
.bar::before { content: ""; position: absolute; width: var(--ghost); height: 100%; background: var(--ghost-color); }
.bar > span { position: relative; flex: none; width: var(--length); background: var(--stance); }

@media (prefers-reduced-motion: no-preference) {
  .bar::before, .bar > span { transition: width 0.5s, height 0.5s; }
}

.stance-tag { color: var(--stance-text); font-weight: 600; white-space: nowrap; }
.stance-tag::before { content: ""; display: inline-block; width: 0.6em; height: 0.6em; margin-inline-end: 0.35em; border-radius: 50%; background: var(--stance); }

.alert { margin-bottom: 0.75rem; }
.alert.warning, dialog.confirm { overflow-wrap: anywhere; }
#register { --row-background: var(--card); }
.loading { display: flex; align-items: center; justify-content: center; gap: 0.75rem; min-height: 60vh; color: var(--muted-foreground); }

/* What a sender wrote keeps its own spaces and line breaks. */
.written {
  margin: 0;
  padding: 0;
  border: 0;
  color: var(--foreground);
  font: 1.05rem / 1.4 var(--font-heading);
  white-space: pre-wrap;
  overflow-wrap: anywhere;
}

mark { padding: 0.05em 0.1em; border-radius: 2px; background: var(--highlight); color: inherit; }
