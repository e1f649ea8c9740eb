.corrections { display: grid; grid-template-columns: repeat(auto-fill, minmax(min(20rem, 100%), 1fr)); gap: 1rem; max-width: none; padding: 0; list-style: none }
.corrections li { display: grid; gap: .35rem; margin: 0; padding: .9rem 1.1rem }
.corrections li > :global(*) { margin: 0 }
.corrections :global(.revision) { font-size: 1.15rem }
