.on-air { overflow: hidden; border: 1px solid var(--border); border-radius: var(--radius); background: var(--card) }
header { display: flex; flex-wrap: nowrap; align-items: center; gap: .6rem; margin: 0; padding: .75rem 1.1rem; background: var(--studio); color: white; print-color-adjust: exact }
h3 { flex: 1; margin: 0; color: inherit; font-size: 1.05rem }

form { gap: .75rem; max-width: none; margin: 0; padding: 1.1rem }
form > footer { align-items: center; gap: .75rem; margin-top: .4rem }
footer small { flex: 1 1 14rem }
.answer-field { display: flex; flex-direction: row; align-items: center; gap: 0; margin: 0 }
.answer-field > span { flex: 0 0 min(10.25rem, 45%); padding-inline-end: .75rem }
.answer-field :global(input) { flex: 1; width: 100%; min-width: 0 }

.aired { display: block; margin: 0 }
.aired > div { display: grid; grid-template-columns: minmax(0, 9.5rem) minmax(0, 1fr) auto; align-items: baseline; gap: .15rem .75rem; padding: .7rem 1.1rem }
.aired > div + div { border-top: 1px solid var(--border) }
dt, dd { margin: 0 }
.why, .read-as { grid-column: 2 / -1; color: var(--muted-foreground); font-size: .85rem }
