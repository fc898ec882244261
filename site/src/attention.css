.urgent-list { display: grid; grid-template-columns: repeat(auto-fill, minmax(min(18rem, 100%), 1fr)); gap: .75rem; padding: 0; list-style: none }
.urgent-list > li { margin: 0 }

.urgent {
  display: grid; grid-template-columns: minmax(0, 1fr); align-content: start; gap: .25rem;
  width: 100%; height: 100%; padding: 1rem;
  border: 1px solid var(--signal); border-inline-start-width: 4px; border-radius: var(--radius);
  background: color-mix(in oklab, var(--signal) 6%, var(--card)); text-align: start; white-space: normal;
}
.urgent:hover { background: color-mix(in oklab, var(--signal) 12%, var(--card)) }
.urgent.is-handled { border-block-color: var(--border); border-inline-end-color: var(--border); background: var(--card) }
