@import "stet/look";

/* The build works out the page's colors from this one. */
@palette { color: #15803d }

.field { display: grid; gap: 0.25rem; align-content: start }
.titled { display: grid; flex: 1; min-width: 0; overflow-wrap: anywhere }
.titled strong { font-weight: 600 }
.titled small:not(.success, .warning, .danger) { color: var(--muted-foreground); font-weight: 400 }
.titled small { white-space: normal }
.row-buttons { display: flex; justify-content: end; gap: 0.25rem }
.entries li { flex-wrap: nowrap; align-items: start; overflow-wrap: anywhere }

.with-aside { display: grid; grid-template-columns: minmax(0, 1fr) 26rem; gap: 2rem; align-items: start }
@media (width < 60rem) { .with-aside { grid-template-columns: minmax(0, 1fr) } }
@media print { .screen-only { display: none } }

/* A place in the ranking or a plan, like the number on a shirt. */
.place { display: grid; flex: none; place-items: center; width: 2rem; height: 2rem; border-radius: 50%; background: var(--secondary); font-weight: 700 }

/* The ranking */
.ranking { display: grid; gap: 0.5rem; padding: 0; list-style: none }
.ranking > li { display: flex; align-items: center; gap: 0.75rem; padding: 0.5rem 0.75rem; border: 1px solid var(--border); border-radius: var(--radius); background: var(--card) }
.waiting { border-color: var(--warning-mark) }

/* Signing in */
.lobby { max-width: 28rem; padding-top: 12vh }
.wordmark { display: flex; justify-content: center; align-items: center; gap: 0.5rem; font-size: 1.25rem; font-weight: 700; color: var(--primary-text) }
.sign-in { width: 100%; max-width: 24rem; margin-inline: auto }
.signed-out { visibility: hidden }
.sign-in-again { width: 26rem; border: 0; background: none; box-shadow: none }
.sign-in-again[open] { display: grid; gap: 1rem }
.sign-in-again > .row { order: -1 }
.sign-in-again::backdrop { background: var(--background) }
fieldset[name=code] { display: contents }
