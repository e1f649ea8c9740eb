.progress { display: grid; gap: .3rem; min-width: 12rem }
.ticks { display: flex; gap: 3px }
span { flex: 1; height: 6px; border-radius: 2px; background: var(--accent) }
.done { background: var(--chart-1) }
