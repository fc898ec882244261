.announcement { display: grid; gap: .25rem; padding: .875rem 1rem; border-radius: var(--radius); background: var(--occasion); color: #fff }
.announcement small { color: inherit; opacity: .85 }

.answer {
  display: flex; align-items: center; justify-content: start; gap: .875rem;
  width: 100%; min-height: 4.75rem; padding: 1rem;
  border: 2px solid var(--signal); border-radius: calc(var(--radius) * 1.5);
  background: color-mix(in oklab, var(--signal) 10%, var(--card)); color: var(--foreground);
  font-size: 1.15rem; font-weight: 600; text-align: start;
}
button.answer:hover { background: color-mix(in oklab, var(--signal) 20%, var(--card)) }
.answer > h1 { flex: 1; margin: 0; font: inherit }
.answer > button { border: 1px solid var(--border); background: var(--card); font-size: var(--font-size) }
.answer > :global(svg) { flex: none; width: 2rem; height: 2rem; color: var(--signal) }

.facts { display: grid; grid-template-columns: auto 1fr; align-items: baseline; gap: .375rem 1.5rem }
.facts dt { color: var(--muted-foreground) }
.facts dd { margin: 0 }
.sent-note { display: flex; align-items: baseline; gap: .75rem }
