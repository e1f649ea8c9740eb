.correction { min-width: 11rem; padding-block: .25rem }
.overlooked { min-width: 8rem }
.oversights { display: flex; flex-wrap: wrap; gap: .3rem; max-width: 26rem; max-height: 7rem; overflow-y: auto }
a { flex: 0 1 auto; height: auto; text-decoration: none; white-space: normal; overflow-wrap: anywhere }
a:hover { text-decoration: underline }
