footer { display: flex; flex-wrap: wrap; align-items: end; gap: .5rem; padding: .7rem 1.1rem; border-top: 1px dashed var(--border); background: var(--card) }
.buttons { display: flex; gap: .5rem; margin-inline-start: auto }
.drafts { gap: 1rem }
.drafts > :global(li) { padding: 0; border: 0; background: none }
.add { justify-content: center; width: 100%; min-height: 3.25rem; border: 1px dashed var(--input); color: var(--primary-text) }
.add:not(:hover) { background: none }
