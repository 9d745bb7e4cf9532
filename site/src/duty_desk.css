.desk {
  display: grid;
  grid-template-columns: repeat(4, minmax(0, 1fr));
  gap: 1rem 1.5rem;
  padding-inline: clamp(1rem, 3vw, 1.75rem);
}
.desk > div { display: grid; gap: 0.375rem; align-content: start }
.desk > div:only-child {
  display: flex;
  flex-wrap: wrap;
  grid-column: 1 / -1;
  align-items: center;
  gap: 0.75rem;
}
.desk > div:only-child > .row { margin-inline-start: auto }
h2 { margin: 0; font-size: 0.875rem; font-weight: 400; color: var(--muted-foreground) }
.reading {
  margin: 0;
  font-size: 1.25rem;
  font-weight: 650;
  line-height: 1.2;
  overflow-wrap: anywhere;
}
.uncounted { font-weight: 600; overflow-wrap: anywhere }
form { flex-wrap: nowrap; align-items: start }
form > div { flex: 1; min-width: 0 }

@media (width < 60rem) { .desk { grid-template-columns: repeat(2, minmax(0, 1fr)) } }
@media (width < 32rem) { .desk > div:has(button) { grid-column: 1 / -1 } }
