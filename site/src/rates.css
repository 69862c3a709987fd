aside { display: grid; gap: 0.55rem; }
p, h3 { margin: 0; }
p small { color: var(--muted-foreground); font-weight: 400; }

.pair, .single { display: grid; grid-template-columns: 1fr 1fr; gap: 0.1rem 1rem; align-items: center; }
.pair p { grid-column: 1 / -1; }
.pair p, .single p { font-size: 0.85rem; font-weight: 600; }

.heads { padding-bottom: 0.25rem; border-bottom: 1px solid var(--border); }
.single + .heads { margin-top: 0.5rem; }
h3 { color: var(--muted-foreground); font-size: 0.72rem; letter-spacing: 0.14em; text-transform: uppercase; }

.field { position: relative; display: grid; grid-template-columns: minmax(0, 1fr) 3rem 0.7rem; gap: 0.3rem; align-items: center; }
.field .slider, .field .entry { width: 100%; min-width: 0; min-height: 0; height: 1.65rem; }
.field .entry { padding: 0 0.3rem; text-align: right; font-variant-numeric: tabular-nums; }
.field span { color: var(--muted-foreground); font-size: 0.8rem; }

.field small {
  position: absolute;
  inset: auto 0 100%;
  z-index: 1;
  margin-bottom: 0.2rem;
  padding: 0.3rem 0.5rem;
  border-radius: 0.4rem;
  background: #b3261e;
  color: #fff;
}
