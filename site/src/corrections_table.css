.correction { min-width: 11rem; padding-block: .25rem }
.overlooked { min-width: 8rem }
.oversights { display: flex; flex-wrap: wrap; gap: .3rem; max-width: 26rem; max-height: 7rem; overflow-y: auto }
a { text-decoration: none }
a:hover { text-decoration: underline }
