.branch-call { width: min(31rem, 100vw); max-width: none; padding-block-end: 0; scroll-padding-block-end: 8rem }

.roster { display: grid; gap: 0 }

/* A row has room for a second line, so that an answer doesn't move the ticks under a finger. */
.tick { display: flex; align-items: center; gap: .75rem; min-height: 3.375rem; padding-block: .375rem; border-block-end: 1px solid var(--border); cursor: pointer }
.tick > input { flex: none; width: 1.375rem; height: 1.375rem }
.about { display: grid; flex: 1; min-width: 0; overflow-wrap: anywhere }

/* However long the list is, Save stays in reach. */
.saving { position: sticky; bottom: 0; display: grid; gap: .5rem; padding-block: .75rem; border-block-start: 1px solid var(--border); background: var(--background) }
.saving > .alert { margin: 0; max-height: 6rem; overflow-y: auto }
.saving :global(footer) { display: grid; grid-template-columns: 1fr 2fr; gap: .5rem }
.saving :global(button) { min-height: 2.875rem }
.branch-call :global(.form-error) { margin-block-end: .75rem }
