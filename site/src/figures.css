.bar { display: flex; gap: 1px; min-width: 5rem; height: 8px; margin-block: .25rem; overflow: hidden; border-radius: 2px; print-color-adjust: exact }
i { background: var(--tone) }
i.current { background: color-mix(in oklab, var(--success-mark) 40%, var(--card)) }
i.missing { background: var(--tape) }
