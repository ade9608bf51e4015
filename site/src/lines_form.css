.card { --gap: .6rem; margin: 0 }
h2 { margin: 0; font-size: 1.15rem }
.line { flex: 1; display: flex; align-items: center; gap: .5rem; min-width: 0 }
.what { flex: 1; display: flex; flex-wrap: wrap; align-items: baseline; gap: 0 .6rem; min-width: 0 }
.what button { max-width: 100%; text-decoration: none; font-weight: 600; white-space: normal; overflow-wrap: anywhere; text-align: start }
.what button:hover { text-decoration: underline }
.badge { max-width: 100%; height: auto; white-space: normal; overflow-wrap: anywhere }
small { color: var(--muted-foreground) }
.amount { flex: none; width: 6.5rem; padding-inline-start: .6rem; color: var(--muted-foreground) }
.amount input { min-width: 0; color: var(--foreground); text-align: end }
.suggestion { overflow: hidden; text-overflow: ellipsis; white-space: nowrap }

@media (width < 30rem) {
  .card { padding-inline: .75rem }
  .amount { width: 5.25rem }
}
