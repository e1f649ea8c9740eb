.pages { display: flex; flex-wrap: wrap; gap: .5rem min(1.5rem, 3.5vw); border-bottom: 1px solid var(--border) }
.pages a { margin-bottom: -1px; padding-bottom: .5rem; border-bottom: 2px solid transparent; color: var(--muted-foreground); font-weight: 600; text-decoration: none }
.pages a:hover { color: var(--foreground) }
.pages a[aria-current] { border-color: var(--chart-1); color: var(--foreground) }
