section { --gap: 0.625rem }
.reserve { margin-top: 1rem }
.step {
  display: grid;
  grid-template-columns: 15.5rem minmax(0, 1fr);
  border: 1px solid var(--border);
  border-radius: var(--radius);
  background: var(--card);
  overflow: hidden;
  break-inside: avoid;
}
.when { display: flex; gap: 0.75rem; padding: 0.75rem; background: var(--muted) }
h3 { font-size: 1rem }
ul { display: grid; margin: 0; padding: 0; list-style: none }
li {
  display: flex;
  flex-wrap: wrap;
  align-items: center;
  gap: 0.25rem 0.75rem;
  margin: 0;
  padding: 0.625rem 0.875rem;
}
li + li { border-top: 1px solid var(--border) }
.how { font-family: ui-monospace, monospace; font-size: 0.75rem }
.planned .place { background: var(--foreground); color: var(--background) }
.reserve .place { background: var(--accent) }
.reserve .step { border-style: dashed }

@media (width < 40rem) { .step { grid-template-columns: minmax(0, 1fr) } }

.switch-line { display: flex; flex: 1 1 12rem; align-items: center; gap: 0.75rem }
input { flex: none; width: 1.5rem; height: 1.5rem; margin: 0 }

/* Only the box takes a tap, so it has to be big enough for a finger. */
@media (width < 40rem), (any-pointer: coarse) { input { width: 2.75rem; height: 2.75rem } }

.status { font-weight: 650; color: var(--destructive) }
.step.due { border-color: var(--destructive) }
.step.due .when { background: var(--destructive-soft) }
.step.done .when { background: var(--success-soft) }
.step.done .place { background: var(--success); color: var(--background) }
