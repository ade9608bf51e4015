.outcomes { columns: 2 20rem; column-gap: 1rem }
section { break-inside: avoid; margin-block-end: 1rem }
h2 { margin: 0 0 .5rem; font-size: 1.15rem }
.badge { font-family: var(--font-sans) }
ul { list-style: none; margin: 0; padding: 0 }
li { display: grid; grid-template-columns: 9.5rem 1fr; gap: .5rem; overflow-wrap: anywhere; padding-block: .4rem; border-block-start: 1px solid var(--border); margin: 0 }
li span { color: var(--muted-foreground) }
.new-allergens li { grid-template-columns: 1fr; gap: 0 }
.empty { padding-block: 6rem }
.summary { --gap: .4rem; flex: 1 1 16rem }
