@import "stet/look";

@palette { color: #0d7a7a; gray: warm }

:root {
  --font-heading: "Iowan Old Style", "Palatino Linotype", Palatino, Georgia, "Liberation Serif", serif;
  --radius: 10px;
  --sand: light-dark(#f4ecdb, #1a1d1c);
}

body { background: var(--sand) }

.workspace {
  display: grid;
  grid-template-columns: 21rem minmax(0, 1fr);
  align-items: start;
  gap: 1rem 2rem;
  max-width: 88rem;
  margin-inline: auto;
  padding: 1.25rem;
}

.workspace > .alert { grid-column: 1 / -1 }

@media (width < 52rem) {
  .workspace { grid-template-columns: minmax(0, 1fr); padding: .75rem }
}

@media print {
  body { background: none }
  .workspace { display: block; padding: 0 }
}
