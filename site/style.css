@import "stet/look";

@palette { color: #0d7a7a; gray: warm }

:root {
  --font-heading: "Iowan Old Style", "Palatino Linotype", Palatino, Georgia, "Liberation Serif", serif;
  --radius: 10px;
  --sand: light-dark(#f4ecdb, #0e0d0c);
}

html, body { background: var(--sand) }
h2 { font-family: var(--font-heading); font-weight: 700 }

.top-bar {
  display: flex;
  flex-wrap: wrap;
  align-items: center;
  gap: 0 2rem;
  padding-inline: max(1.25rem, (100% - 85.5rem) / 2);
  background: var(--card);
  border-block-end: 1px solid var(--border);
}

.top-bar .brand { display: flex; align-items: center; gap: .6rem; width: 21rem; font: 700 1.1rem var(--font-heading) }
.top-bar .tools { display: flex; margin-inline-start: auto }
.top-bar [role=tablist] { border: 0; box-shadow: none }
.top-bar [role=tab] { height: 3.25rem; gap: .4rem }

.workspace {
  display: grid;
  grid-template-columns: 21rem minmax(0, 1fr);
  align-items: start;
  gap: 1rem 2rem;
  max-width: 88rem;
  margin-inline: auto;
  padding: 1.25rem;
}

.notice { display: flex; flex-wrap: wrap; align-items: center; gap: .5rem; margin: 1rem 1.25rem 0 }
.notice span { flex: 1 1 20rem }

/* A message that appears during a press mustn't take its click. See steady.stet. */
:is(.held .toasts, .held ~ #notices):not(:active) {
  &, & * { pointer-events: none }
}

@media (width < 52rem) {
  .top-bar { gap: 0; padding-inline: .5rem }
  .top-bar .brand, .top-bar [role=tab] svg { display: none }
  .workspace { grid-template-columns: minmax(0, 1fr); padding: .75rem }
}

@media print {
  html, body { background: none }
  .top-bar, .notice { display: none }
  .workspace { display: block; padding: 0 }
}
