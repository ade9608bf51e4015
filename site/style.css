@import "stet/look";

@palette { color: #0d7a7a; gray: warm }

:root {
  --font-heading: "Iowan Old Style", "Palatino Linotype", Palatino, Georgia, "Liberation Serif", serif;
  --radius: 10px;
  --sand: light-dark(#f4ecdb, #1a1d1c);
}

body { background: var(--sand) }

.workspace { max-width: 88rem; margin-inline: auto; padding: 1.25rem }

@media print {
  body { background: none }
  .workspace { padding: 0 }
}
