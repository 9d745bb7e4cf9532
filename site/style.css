@import "stet/look";

/* The build works out the page's colors from this one. */
@palette { color: #15803d }

/* The stripes of a mown pitch. */
.pitch {
  padding: clamp(1rem, 3vw, 1.75rem);
  border-radius: calc(var(--radius) * 2);
  color: var(--foreground);
  background: repeating-linear-gradient(90deg, #0d3320 0 6rem, #103a25 6rem 12rem);
  print-color-adjust: exact;
  --foreground: #f4faf6;
  --muted-foreground: #b5d1c0;
  --border: #ffffff30;
}

.alert, .empty { max-width: none }
.alert a { color: inherit }
.field { display: grid; gap: 0.25rem; align-content: start }
.titled { display: grid; flex: 1; align-content: start; min-width: 0; overflow-wrap: anywhere }
.titled > * { margin: 0 }
.titled strong { font-weight: 600 }
.titled small { color: var(--muted-foreground); font-weight: 400; white-space: normal }
.titled small.success { color: var(--success) }
.titled small.warning { color: var(--warning) }
.ticked, .left-off, dialog.confirm { overflow-wrap: anywhere }
.row-buttons { display: flex; justify-content: end; gap: 0.25rem }
.entries li { flex-wrap: nowrap; align-items: start; overflow-wrap: anywhere }

.with-aside {
  display: grid;
  grid-template-columns: minmax(0, 1fr) 26rem;
  gap: 2rem;
  margin-top: 1.75rem;
  align-items: start;
}
@media (width < 60rem) { .with-aside { grid-template-columns: minmax(0, 1fr) } }
@media print { .screen-only { display: none } }

/* This message is put among the chips, where it would squeeze the typing. */
#needs ~ .field-error { flex-basis: 100% }

/* A place in the ranking or a plan, like the number on a shirt. */
.place {
  display: grid;
  flex: none;
  place-items: center;
  width: 2rem;
  height: 2rem;
  border-radius: 50%;
  background: var(--secondary);
  font-weight: 700;
}

/* The ranking */
.ranking { display: grid; gap: 0.5rem; padding: 0; list-style: none }
.ranking > li {
  display: flex;
  align-items: center;
  gap: 0.75rem;
  padding: 0.5rem 0.75rem;
  border: 1px solid var(--border);
  border-radius: var(--radius);
  background: var(--card);
}
.ranked-text { flex: 1; min-width: 0; gap: 0.25rem 0.75rem }
.ranked-text > .titled { flex-basis: 10rem }
.waiting, .restore { border-color: var(--warning-mark) }

/* Signing in */
.lobby { max-width: 28rem; padding-top: 12vh }
.wordmark {
  display: flex;
  align-items: center;
  gap: 0.5rem;
  margin-bottom: 0.25rem;
  font-size: 1.25rem;
  font-weight: 700;
}
.sign-in { width: 100%; margin-inline: auto }
.signed-out { visibility: hidden }
.sign-in-again { width: 26rem; border: 0; background: none; box-shadow: none }
.sign-in-again[open] { display: grid; gap: 1rem }
.sign-in-again > .row { order: -1 }
.sign-in-again::backdrop { background: var(--background) }
