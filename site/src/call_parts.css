.dial { flex: 1; min-height: 3rem; font-size: 1.1rem; font-variant-numeric: tabular-nums; color: var(--primary-text); white-space: nowrap }

.outcomes { display: grid; grid-template-columns: repeat(auto-fit, minmax(11.5rem, 1fr)); gap: .5rem }
.outcome { display: flex; align-items: center; gap: .625rem; min-height: 2.875rem; padding: .5rem .75rem; border: 1px solid var(--border); border-inline-start: 4px solid var(--signal); border-radius: var(--radius); cursor: pointer }
.outcome:has(:checked) { border-color: var(--signal); background: color-mix(in oklab, var(--signal) 14%, transparent) }
