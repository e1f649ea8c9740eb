form { display: grid; flex: 1; grid-template-columns: minmax(0, 1fr) 5.5rem; gap: .5rem }
form > footer, form > :global(.form-error) { grid-column: 1 / -1; margin: 0 }
form > footer { padding: 0; border: 0 }
input { width: 100% }
.list:empty { display: none }
.list li { flex-wrap: nowrap; gap: .25rem; min-height: 2.5rem; padding-block: .25rem }
.fact-name { flex: 1; min-width: 0 }
