.starter {
  display: grid; justify-items: start; place-content: start; gap: .375rem;
  padding: 1.75rem; border-radius: calc(var(--radius) * 1.5);
  background: var(--occasion); color: #fff; text-align: start; white-space: normal;
}
.starter:hover { filter: brightness(1.12) }
.starter > strong { font-size: 1.35rem }
.starter > :global(svg) { width: 2.25rem; height: 2.25rem; margin-bottom: .75rem }
