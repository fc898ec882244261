/* The list keeps its height while a search narrows it, so that the buttons below stay put. */
.branch-picker { display: grid; gap: .5rem }
.branch-picker :global([role=listbox]) { height: min(13rem, 26dvh); align-content: start; overflow-y: auto }
.branch-picker :global([role=option]) { display: flex; align-items: center; gap: .5rem; min-height: 2.5rem }
.ticked { max-height: 4.5em; overflow-y: auto }
