.ordering { width: min(54rem, 100vw - 1.5rem); max-width: none; margin-block-start: 4dvh; max-height: 92dvh }
header { margin-block-end: 1rem }
h2 { margin: 0; font-size: 1.6rem }

.body { display: grid; grid-template-columns: minmax(0, 1fr) 16rem; gap: 1.5rem; align-items: start }
.questions { display: grid; gap: .9rem }

fieldset { display: block; border: 0; padding: 0; margin-block: 0; min-width: 0 }
.inner { border-inline-start: 2px solid var(--border); padding-inline-start: .75rem }
legend { float: inline-start; width: 100%; font-weight: 700; padding: 0; margin-block-end: .35rem }
legend small, .hint { font-weight: 400; color: var(--muted-foreground) }

.answers { clear: both; display: flex; flex-wrap: wrap; gap: .35rem }
.answer { display: flex; align-items: center; gap: .4rem; margin: 0; padding: .35rem .65rem; border: 1px solid var(--border); border-radius: var(--radius); cursor: pointer }
.answer:has(:checked) { border-color: var(--primary); background: var(--selected) }
.answer:has(:disabled) { cursor: not-allowed }
.answer input { margin: 0 }
.gone { border-style: dashed }
.gone .name { text-decoration: line-through }
.extra { color: var(--muted-foreground) }
.leaf { display: flex; color: var(--success); font-size: .8em }

.receipt { position: sticky; inset-block-start: 0; padding: 1rem; border-radius: var(--radius); background: var(--sand) }
h3 { margin: 0 0 .5rem; font: 700 .72rem var(--font-sans); letter-spacing: .12em; text-transform: uppercase; color: var(--muted-foreground) }
ul { list-style: none; margin: 0 0 .6rem; padding: 0 0 .6rem; border-block-end: 2px dashed var(--input) }
li, .total { display: flex; justify-content: space-between; gap: .75rem; margin: 0 }
li:first-child { font-weight: 700 }
.total { font-size: 1.3rem; font-weight: 700 }
.diet, .missing, .lost { display: flex; align-items: center; gap: .3rem; margin: .2rem 0 .4rem }
.swap { margin: .2rem 0 .4rem; font-size: .86rem; font-weight: 700; overflow-wrap: anywhere }
.order-allergens { margin-block: .75rem .5rem; font-size: .86rem; overflow-wrap: anywhere }
.order-allergens h3 { margin-block-end: .2rem }
.obstacles { display: block }
.obstacles p { margin: .25rem 0 0 }

@media (width < 44rem) {
  .body { display: block }
  .questions { margin-block-end: 1.25rem }

  /* The receipt is far down, so its total stays at the foot of the dialog. */
  .receipt { display: contents }
  .verdict { position: sticky; inset-block-end: -1rem; max-height: 45dvh; overflow-y: auto; padding: .5rem .75rem .1rem; border-radius: var(--radius); background: var(--sand) }

  h2 { flex: 1 1 70% }
}

/* On a phone, held either way, a reason goes under its option's name, which it would squeeze. */
@media (width < 44rem), (height < 30rem) {
  .gone { display: grid; grid-template-columns: auto 1fr; row-gap: 0 }
  .gone small { grid-column: 2 }
}
