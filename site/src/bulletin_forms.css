.roomy { width: 44rem }
form { max-width: none }
input:not([type=checkbox]) { width: 100% }
textarea { font-family: var(--font-wire) }
.byline { display: grid; grid-template-columns: minmax(0, 1fr) 8.5rem; gap: .75rem }
.statement { display: grid; gap: .4rem; padding: .5rem .75rem .75rem; border: 1px solid var(--border); border-radius: var(--radius); background: var(--muted) }
.values { display: grid; grid-template-columns: 1fr 2fr; gap: .5rem }

@media (width < 40rem) {
  .values { grid-template-columns: 1fr }
}
