.pantry {
  position: sticky;
  inset-block-start: 1.25rem;
  max-height: calc(100dvh - 6.5rem);
  display: flex;
  flex-direction: column;
  gap: .75rem;
  min-width: 0;
}

h2 { margin: 0; font-size: 1.3rem }
h3 { margin: 0 0 .4rem; font: 700 .7rem var(--font-sans); letter-spacing: .12em; text-transform: uppercase; color: var(--muted-foreground) }
input { flex: none }

.shelves { display: grid; gap: 1rem; overflow-y: auto; padding: 2px 2px 1rem; scrollbar-width: thin }
.jars { display: flex; flex-wrap: wrap; gap: .35rem }

.jar {
  height: auto;
  min-height: 2rem;
  padding: .2rem .65rem;
  gap: .35rem;
  border-radius: 1rem;
  font-size: .85rem;
  font-weight: 400;
  white-space: normal;
  border: 1px solid var(--border);
  background: var(--card);
}

.jar:hover { border-color: var(--primary) }
.sold_out { background: var(--destructive-fill); border-color: transparent; color: var(--destructive-foreground) }
.sold_out .name { text-decoration: line-through }
.blocked { background: var(--destructive-soft); border: 1px dashed var(--destructive); color: var(--destructive) }
small { color: inherit; font-size: .7rem }

@media (width >= 52rem) { .heights { display: none } }

/* On a phone the shelves begin in a short box that scrolls, so that the menu stays in sight. */
@media (width < 52rem) {
  .pantry { position: static; max-height: none }
  .heights { align-self: start }
  .shelves { border-block-end: 1px solid var(--input) }
  .short .shelves { max-height: 12.25rem }
  .folded .shelves, .folded input { display: none }
  .jar { min-height: 2.25rem }
}

@media print { .pantry { display: none } }
