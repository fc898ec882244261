.calling-tree { max-height: 36rem; padding: .5rem; border: 1px solid var(--border); border-radius: var(--radius); background: var(--card) }
.calling-tree :global(.avatar) { width: 1.5rem; height: 1.5rem; font-size: .625rem }
.tree-name { overflow: hidden; text-overflow: ellipsis }
.is-caller { font-weight: 600 }
.tree-detail { margin-inline-start: auto }
.twig { margin-inline-start: .75rem; color: var(--muted-foreground) }
