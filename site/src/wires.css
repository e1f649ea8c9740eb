.tape { max-width: none; margin: 0; background: repeating-linear-gradient(-45deg, var(--tape) 0 10px, #e0b000 10px 20px); color: var(--tape-ink); text-align: center; line-height: 1; print-color-adjust: exact }
.tape span { display: inline-block; padding: .35rem .9rem; background: var(--tape); font-size: .7rem; font-weight: 700; letter-spacing: .12em; text-transform: uppercase; vertical-align: top }

.wire { flex: 1; min-width: 0; overflow: hidden; border: 1px solid var(--border); border-radius: var(--radius); background: light-dark(#fffdf5, var(--card)) }
header { display: flex; flex-wrap: wrap; align-items: baseline; gap: .1rem .75rem; margin: 0; padding: .9rem 1.1rem 0 }
h3 { margin: 0; font-size: 1.1rem }
.source { color: var(--muted-foreground) }
.clock { margin-inline-start: auto; font-family: var(--font-wire); font-weight: 700 }
.copy { max-width: none; margin: 0; padding: .6rem 1.1rem 1.1rem; font-family: var(--font-wire); font-size: .95rem; line-height: 1.65; white-space: pre-wrap }
