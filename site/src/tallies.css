.totals { display: grid; grid-template-columns: repeat(auto-fit, minmax(9rem, 1fr)); gap: 1rem }
.totals > div { padding-inline-start: .75rem; border-inline-start: 4px solid var(--signal) }
.totals dt { color: var(--muted-foreground) }
.totals dd { font-size: 2.25rem; font-weight: 650; line-height: 1.1; font-variant-numeric: tabular-nums }

.bar { position: relative; display: flex; height: .625rem; background: var(--muted) }
.bar > span { background: var(--signal); transition: width .4s }
.bar > .is-missing { background: repeating-linear-gradient(135deg, var(--signal) 0 2px, color-mix(in oklab, var(--signal) 25%, transparent) 2px 6px) }
.bar > i { position: absolute; inset-block: -.25rem; width: 2px; margin-inline-start: -1px; background: var(--foreground) }

/* Under the totals, the bar's parts come in the same order as they do. */
.totals + .bar > .is-needs_help { order: -1 }
.totals + .bar > .is-can_work { order: 1 }
.progress { max-width: none }

.branches { display: grid; grid-template-columns: repeat(auto-fill, minmax(min(18rem, 100%), 1fr)); gap: .75rem; padding: 0; list-style: none }
.branch { display: grid; align-content: start; gap: .5rem; margin: 0; padding: 1rem }
.branch strong { font-size: 1.35rem }
