/* The stripes of a mown pitch. */
.scoreboard { padding: clamp(1rem, 3vw, 1.75rem); border-radius: calc(var(--radius) * 2); color: var(--foreground); background: repeating-linear-gradient(90deg, #0d3320 0 6rem, #103a25 6rem 12rem); --muted-foreground: #b5d1c0; --border: #ffffff30 }
h1 { overflow-wrap: anywhere }
dd { font-size: clamp(1.25rem, 2.6vw, 2rem) }
dd small { font-size: 0.875rem; font-weight: 400; letter-spacing: 0; color: var(--muted-foreground) }
.alert { font-size: 1rem; font-weight: 500 }
.alert.success { background: #00000045 }

@media print { .scoreboard { padding: 0; background: none; --muted-foreground: #555 } }
