.card { --gap: .75rem; margin: 0 }
.fields { display: flex; flex-wrap: wrap; align-items: end; gap: .75rem }
.name { flex: 1 1 10rem }
.name input { font: 700 1.2rem var(--font-heading) }
.emoji input { width: 4.5rem; text-align: center; font-size: 1.2rem }
input[type=number], .price input { width: 7rem }
.price { overflow-wrap: anywhere }
.ready { margin-block-end: .45rem; margin-inline-start: auto }
.rule { margin: 0 0 .45rem }

.allergens { display: flex; flex-wrap: wrap; gap: .5rem 1.1rem; margin: 0 }
.allergens label { margin: 0 }
.allergens p { flex-basis: 100%; margin: 0 }

.today { display: grid; gap: .25rem; padding: .6rem .75rem; border-radius: var(--radius); background: var(--muted) }
.today p { display: flex; gap: .5rem; margin: 0; overflow-wrap: anywhere }
.today :global(svg) { flex: none; margin-block-start: .15rem }

.uses { --gap: .4rem; padding-block: .9rem }
