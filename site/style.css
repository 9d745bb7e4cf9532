@import "stet/look";

/* The build works out the page's colors from this one. */
@palette { color: #15803d }

.field { display: grid; gap: 0.25rem; align-content: start }
.titled { display: grid; min-width: 0; overflow-wrap: anywhere }
.titled strong { font-weight: 600 }
.titled small { color: var(--muted-foreground); font-weight: 400 }
.row-buttons { display: flex; justify-content: end; gap: 0.25rem }
.entries li { flex-wrap: nowrap; align-items: start; overflow-wrap: anywhere }

/* Signing in */
.lobby { max-width: 28rem; padding-top: 12vh }
.wordmark { display: flex; justify-content: center; align-items: center; gap: 0.5rem; font-size: 1.25rem; font-weight: 700; color: var(--primary-text) }
.sign-in { width: 100%; max-width: 24rem; margin-inline: auto }
.signed-out { visibility: hidden }
.sign-in-again { width: 26rem; border: 0; background: none; box-shadow: none }
.sign-in-again[open] { display: grid; gap: 1rem }
.sign-in-again > .row { order: -1 }
.sign-in-again::backdrop { background: var(--background) }
fieldset[name=code] { display: contents }
