@import "stet/look";

/* The build works out the page's colors from this one. `stet doc PAGE-PARTS.look` has the other settings, and the classes. */
@palette { color: #1d4f91 }

.doorway { max-width: 28rem; padding-top: 10vh }
.doorway > .brand { display: flex; justify-content: center; align-items: center; gap: .5rem; font-size: 1.5rem; font-weight: 650; text-decoration: none }
.sign-in { width: 100%; max-width: 24rem; margin-inline: auto }
.sign-in button { width: 100%; min-height: 2.5rem }
.signed-out { visibility: hidden }
.sign-in-again { width: 26rem; border: 0; background: none; box-shadow: none }
.sign-in-again[open] { display: grid; gap: 1rem }
.sign-in-again > .row { order: -1 }
.sign-in-again::backdrop { background: var(--background) }
fieldset[name=code] { display: contents }
.invite { max-width: 32rem }

/* Each status has one color, wherever it's drawn. */
.is-needs_help { --signal: light-dark(#c62828, #f87171) }
.is-missing, .is-no_answer { --signal: light-dark(#d99a1c, #fbbf24) }
.is-cannot_work { --signal: light-dark(#4a7fc1, #7fb0ee) }
.is-can_work { --signal: light-dark(#1b8049, #4ade80) }

/* What someone typed, with its line breaks. */
.written { white-space: pre-line; overflow-wrap: anywhere }

/* Red is kept for the real thing. */
.earthquake { --occasion: #9f1d1d }
.drill { --occasion: #1d4f91 }

.board-pane { display: grid; grid-template-columns: minmax(0, 1fr); gap: 2rem }
.board-pane > .columns { --gap: 2rem }
.board-pane section { display: grid; grid-template-columns: minmax(0, 1fr); align-content: start; gap: .75rem; padding: 0; border: 0 }
.pasted { min-height: 10rem; max-height: 40vh; white-space: pre }
