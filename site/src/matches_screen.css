.fixtures {
  display: grid;
  grid-template-columns: repeat(auto-fill, minmax(min(21rem, 100%), 1fr));
  gap: 1rem;
  padding: 0;
  list-style: none;
}
.fixture {
  display: flex;
  flex-direction: column;
  gap: 1rem;
  height: 100%;
  color: inherit;
  text-decoration: none;
}
.fixture:hover { border-color: var(--ring) }
.first-steps { display: grid; gap: 0.5rem }

.load-bar {
  position: relative;
  display: flex;
  height: 0.75rem;
  margin-bottom: 0.375rem;
  background: var(--secondary);
}
.kept { background: var(--success-mark) }
.over { background: var(--destructive-fill) }
.shed {
  background: repeating-linear-gradient(135deg, var(--warning-mark) 0 2px, var(--warning-soft) 2px 6px);
}
.limit {
  position: absolute;
  inset-block: -0.25rem;
  width: 2px;
  margin-left: -1px;
  background: var(--foreground);
}
