.opening { max-width: 46rem; padding: 0; overflow: hidden }
.opening > .stack { padding: 1.5rem }
.briefing { font-family: var(--font-heading); font-size: 1.3rem; line-height: 1.45 }
.incoming { padding: .75rem 1rem; border-radius: var(--radius); background: var(--selected); color: var(--primary-text) }
.incoming strong { flex: 1 1 12rem }
.opening li + li { margin-top: .4rem }
.sign-off { color: var(--muted-foreground); font-size: 1.1rem }
[tabindex="-1"] { outline: none }
