.contents { position: sticky; inset-block-start: 1.25rem; display: grid; gap: .75rem; min-width: 0 }
h2 { margin: 0; font-size: 1.3rem }
.tree { max-height: calc(100dvh - 9rem); padding: .4rem; border-radius: var(--radius); background: var(--card) }
.open-entry { max-width: 50rem; --gap: .75rem }
.crumbs { display: block; min-height: 1.7rem; color: var(--muted-foreground); overflow-wrap: anywhere }

@media (width < 52rem) {
  .contents { position: static }
  .tree { max-height: 12rem }
}
