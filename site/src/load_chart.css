.chart { --gap: 0.625rem }
svg { width: 100%; height: auto }
polyline, line { fill: none; stroke: var(--line); stroke-linejoin: round }
circle { fill: var(--chart-1); stroke: var(--card); stroke-width: 2 }
text { font-size: 11px; fill: var(--muted-foreground) }
.load { text-anchor: end }
.crowd { text-anchor: middle }
.grid { --line: var(--border) }
.marker { --line: var(--foreground) }
.with-cuts { --line: var(--chart-1); stroke-width: 2.25 }
.uncut { --line: var(--input); --dashes: dashed; stroke-width: 1.5; stroke-dasharray: 4 4 }
.capacity { --line: var(--destructive); stroke-width: 1.25 }
.legend small::before {
  content: "";
  display: inline-block;
  width: 1rem;
  margin-inline-end: 0.375rem;
  border-top: 2px var(--dashes, solid) var(--line);
  vertical-align: middle;
}
