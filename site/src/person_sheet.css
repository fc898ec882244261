.person-sheet { width: min(31rem, 100vw); max-width: none }
.actions:empty, .timeline:empty { display: none }

.timeline { margin: 0; padding: 0; list-style: none }
.timeline > li { position: relative; display: grid; margin: 0; margin-inline-start: .3rem; padding-block-end: .75rem; padding-inline-start: 1.1rem; border-inline-start: 2px solid var(--border) }
.timeline > li::before { content: ""; position: absolute; inset-inline-start: -.375rem; top: .3rem; width: .625rem; height: .625rem; border-radius: 50%; background: var(--primary) }
.timeline q { font-style: italic }
