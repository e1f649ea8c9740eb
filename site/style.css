@import "stet/look";

@palette { color: #1f4e8c; gray: cool }

:root {
  --radius: 6px;
  --font-size: 15px;
  --font-heading: Charter, "Iowan Old Style", Georgia, "Liberation Serif", serif;
  --font-wire: ui-monospace, Menlo, Consolas, "Liberation Mono", monospace;

  /* The studio and its warning tape look the same in light and dark. */
  --studio: #0e1c33;
  --tape: #ffd43b;
  --tape-ink: #1c1917;
}

h1 { font-size: 2rem }
h2 { font-size: 1.35rem }
main { overflow-wrap: break-word }
.stats { gap: 1rem }
.stats > div { padding: .9rem 1.1rem; border: 1px solid var(--border); border-radius: var(--radius); background: var(--card) }
.short-form { max-width: 28rem }

.sign-in { width: 100%; max-width: 24rem; margin-inline: auto }
.signed-out { visibility: hidden }
.sign-in-again { width: 26rem; border: 0; background: none; box-shadow: none }
.sign-in-again[open] { display: grid; gap: 1rem }
.sign-in-again > .row { order: -1 }
.sign-in-again::backdrop { background: var(--background) }
fieldset[name=code] { display: contents }

.drill-cards { display: grid; grid-template-columns: repeat(auto-fill, minmax(min(20rem, 100%), 1fr)); gap: 1rem; padding: 0; list-style: none }
.drill-card { position: relative; display: flex; flex-direction: column; gap: .6rem; margin: 0 }
.drill-card > * { margin: 0 }
.drill-card .briefing { flex: 1 }
.drill-card h2 a { color: inherit; text-decoration: none }
.drill-card h2 a::after { content: ""; position: absolute; inset: 0 }
.drill-card h2 a:hover { text-decoration: underline }
.briefing { white-space: pre-line }

.statements { display: grid; gap: .35rem; margin: 0; padding: 0; list-style: none }
.statements li { margin: 0 }
.revision del { color: var(--muted-foreground); background: none }

/* One fact at one bulletin, in a FactGrid. */
.fact-grid td:has(.square) { padding: 2px }
.square { display: grid; align-content: center; min-width: 6.5rem; min-height: 3.1rem; padding: .3rem .6rem; border-radius: 4px; background: var(--soft, var(--muted)); line-height: 1.3; white-space: normal; overflow-wrap: anywhere }
.square small { color: var(--tone, var(--muted-foreground)); font-size: .75rem; font-weight: 600 }
.turning-point { box-shadow: inset 3px 0 var(--foreground) }
.sets { --tone: var(--primary-text); --soft: var(--selected) }
.corrects { --tone: var(--warning); --soft: var(--warning-soft) }
.withdraws, .withdraws_nothing { --tone: var(--destructive); --soft: var(--destructive-soft) }

.drill-tag { display: inline-block; padding: .25rem .5rem; border-radius: 3px; background: var(--tape); color: var(--tape-ink); font: 700 .7rem/1.1 var(--font-sans); letter-spacing: .12em; text-transform: uppercase; vertical-align: middle; print-color-adjust: exact }
.side-by-side { display: grid; grid-template-columns: repeat(auto-fit, minmax(min(24rem, 100%), 1fr)); align-items: start; gap: 1.5rem }

.current { --tone: var(--success); --soft: var(--success-soft) }
.outdated { --tone: var(--destructive); --soft: var(--destructive-soft) }
.missing { --tone: var(--warning); --soft: var(--warning-soft) }
.never_reported { --tone: light-dark(#6d28d9, #c4b5fd); --soft: light-dark(#f1eafe, #2d2248) }
.verdict { display: inline-flex; align-items: baseline; gap: .25rem; color: var(--tone); font-weight: 600; white-space: nowrap }
.verdict svg { align-self: center; width: 1.1em; height: 1.1em }
.tally dd { color: var(--tone) }
