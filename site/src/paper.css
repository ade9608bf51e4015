.toolbar, .drafts { margin-block-end: 1rem }
.drafts { overflow-wrap: anywhere }

/* The menu is paper, so it keeps these colors in dark mode too. */
.paper {
  --ink: #26302f;
  --faint: #655f52;
  --sea: #0d6b6b;
  --coral: #b8431f;
  --leaf: #2c6a2a;
  --spice: #7a4a08;
  color-scheme: light;
  color: var(--ink);
  background: #fffcf3;
  padding: clamp(1.1rem, 4vw, 2.75rem);
  border-radius: 6px;
  border-block-start: 6px solid var(--sea);
  box-shadow: 0 1px 2px #0002, 0 12px 32px -12px #4a351255;
  overflow-wrap: anywhere;
}

p, h1, h2, h3 { margin: 0 }

header { text-align: center; margin-block-end: 1.75rem }
header p { color: var(--faint) }
h1 { font-size: clamp(2rem, 6vw, 2.9rem); line-height: 1.15; color: var(--sea) }
.sunset { width: 7rem; margin-inline: auto }
.sun { fill: #f39a4b }
.wave { fill: none; stroke: var(--sea); stroke-width: 2; stroke-linecap: round }
header .date { margin-block-start: .5rem; font: italic 1.05rem var(--font-heading); color: var(--coral) }

.sections { columns: 2 21rem; column-gap: 3rem }
section { padding-block-end: 1.5rem; break-inside: avoid }

h2 {
  font: 700 .8rem var(--font-sans);
  letter-spacing: .16em;
  text-transform: uppercase;
  color: var(--coral);
  padding-block-end: .35rem;
  border-block-end: 1px solid #e3d6b8;
  break-after: avoid;
}

.dish { position: relative; break-inside: avoid; padding: .6rem 0 .4rem 1.9rem; font-size: .86rem }
.emoji { position: absolute; inset-inline-start: 0; font-size: 1.15rem }
.title { display: flex; align-items: baseline; gap: .5rem }
h3 { font: 700 1.1rem/1.4 var(--font-heading) }

/* The whole dish is one button. */
h3 button { all: unset; cursor: pointer }
h3 button::after { content: ""; position: absolute; inset: .2rem -.6rem 0; border-radius: 8px }
h3 button:hover::after { background: #0d6b6b10 }
h3 button:focus-visible::after { outline: 2px solid var(--sea) }

/* These are the dots that lead from a name to its price. */
.title::after { content: ""; order: 1; flex: 1; border-block-end: 2px dotted #d5c7a6 }

.price { order: 2; white-space: nowrap; font-weight: 700; font-size: 1rem }
small { font-size: .76rem; font-weight: 400; color: var(--faint) }
.note { display: flex; justify-content: space-between; gap: 1rem; color: var(--faint); font-style: italic }
.base { white-space: nowrap; font-style: normal; font-size: .76rem }
.swap { margin-block-start: .15rem; font-weight: 700; color: var(--sea) }
.choice, .included { margin-block-start: .15rem; line-height: 1.45 }
.choice small { margin-inline-end: .15rem; font-style: italic }
.option { display: inline-block }
.extra { color: var(--coral) }
.within { padding-inline-start: .6rem; border-inline-start: 2px solid #e3d6b8 }
.advice { padding-inline-start: 1.35rem; text-indent: -.75rem; color: var(--leaf); font-size: .8rem }
.extras-note { margin-block-start: .15rem; font-size: .76rem; color: var(--faint) }

.allergens { color: var(--spice); font-size: .8rem; line-height: 1.4 }
:not(.allergens) + .allergens { margin-block-start: .3rem }

.vegetarian { display: flex; gap: .35rem; margin-block-start: .3rem; color: var(--leaf); font-size: .8rem; line-height: 1.4 }
.vegetarian :global(svg) { flex: none; width: .9rem; height: .9rem; margin-block-start: .1rem }

.nothing { text-align: center; padding-block: 3rem; font: italic 1.3rem var(--font-heading) }
footer { text-align: center; font-size: .76rem; color: var(--faint); max-width: 36rem; margin-inline: auto }
footer p + p { margin-block-start: .3rem }

.left-out { margin-block-start: 1rem; overflow-wrap: anywhere }
.left-out h2 { color: var(--muted-foreground); border-color: var(--border) }
.left-out dl { display: block; margin: 0 }
.left-out dt { margin-block-start: .6rem; font-weight: 700; color: var(--foreground) }
.left-out dd { margin: 0; color: var(--muted-foreground) }

@media print {
  .toolbar, .guest, .drafts, .left-out { display: none }
  .paper { background: none; box-shadow: none; border: 0; padding: 0 .5rem; zoom: .85 }

  /* Chromium leaves the last sheet's columns uneven, so on paper each section has its own pair. */
  .dishes { columns: 2; column-gap: 2rem }

  /* It's only sure to keep two boxes on one sheet if they're siblings, and outside any columns. */
  .sections, section { display: contents }
  header, h2, section > .note { break-inside: avoid; break-after: avoid }
  section + section h2 { margin-block-start: .9rem }

  /* The closing notes go in the last dish's padding, since no sheet can end between those two. */
  section:last-child .dish:last-child { column-span: all; padding-block-end: 7rem }
  .sections:has(section) + footer { margin-block-start: -6rem; break-before: avoid; break-inside: avoid }
}
