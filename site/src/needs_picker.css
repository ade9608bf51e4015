.needs { display: grid; grid-template-columns: minmax(0, 1fr) auto; align-items: center; gap: .5rem; margin-block-end: 1rem }
.boxes { display: flex; flex-wrap: wrap; align-items: center; gap: .5rem 1rem }
.avoided { grid-column: 1 / -1 }
label { margin: 0 }

.fold { justify-content: space-between; min-width: 0 }
.fold span { overflow: hidden; text-overflow: ellipsis; white-space: nowrap }
.open .fold :global(svg) { rotate: 180deg }

@media (width >= 52rem) {
  .needs { padding: .6rem .9rem .75rem; border: 1px solid var(--border); border-radius: var(--radius); background: var(--card) }
  .fold { display: none }
}

/* On a phone they take one row until they're opened. */
@media (width < 52rem) {
  .clear { grid-area: 1 / 2 }
  .boxes { grid-column: 1 / -1; gap: .75rem 1rem; padding-block: .25rem }
  .needs:not(.open) .boxes { display: none }
}
