.trials :global(tr:not(:hover)) { --row-background: var(--card); }
.trials :global(thead th) { background: var(--card); }
.trials { margin-top: 0.75rem; transition: opacity 0.15s; }
.more { margin-top: 0.5rem; }
.stale { opacity: 0.4; }

.result {
  display: inline-grid;
  grid-template-columns: 1fr auto;
  gap: 0 0.75rem;
  width: 100%;
  min-width: 9.5rem;
  max-width: 14rem;
  margin-left: -0.5rem;
  padding: 0.2rem 0.5rem;
  border-radius: 0.4rem;
  font-variant-numeric: tabular-nums;
  text-align: left;
  white-space: nowrap;
}

.result .muted { grid-column: 1 / -1; font-size: 0.75rem; }
.result b { font-weight: 400; }
.result:hover { box-shadow: 0 0 0 2px var(--amber); }
.marked { background: color-mix(in oklab, var(--choice) 24%, var(--card)); }
.fouled { --choice: var(--foul); }
.lost { --choice: var(--muted-foreground); }
.marked b { font-weight: 700; }
