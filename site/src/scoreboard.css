.scoreboard {
  display: grid;
  grid-template-columns: 1fr 1fr;
  gap: 0.75rem;
  align-content: space-between;
  padding: 0.75rem;
  border: 1px solid #2b3140;
  border-radius: 1rem;
  background: #07090d;
  box-shadow: 0 1rem 2.5rem #0006;
}

.dial {
  display: grid;
  grid-template-columns: auto minmax(0, 1fr) auto;
  gap: 0.25rem 0.5rem;
  align-items: center;
  padding: 0.75rem;
  border-radius: 0.6rem;
  background: radial-gradient(#ffffff12 1px, transparent 1.2px) 0 0 / 6px 6px, #10131a;
}

.name, .reading { grid-column: 1 / -1; text-align: center; text-transform: uppercase; }
.name { color: #9aa3b5; font-size: 0.72rem; font-weight: 600; letter-spacing: 0.18em; }

.reading {
  color: #ffb52e;
  font: 700 clamp(1.6rem, 4vw, 3.1rem) / 1.35 ui-monospace, "SF Mono", Menlo, Consolas, monospace;
  letter-spacing: -0.03em;
  word-spacing: -0.3em;
  white-space: nowrap;
  text-shadow: 0 0 1.2rem #ff9d0077;
}

input { width: 100%; min-width: 0; accent-color: #ffb52e; }

.turns { grid-column: 1 / -1; display: flex; gap: 0.5rem; }
.turns button { flex: 1 1 auto; padding-inline: 0.5rem; border-color: #2b3140; background: #10131a; }
.turns button[aria-pressed="true"] { border-color: #ffb52e; background: #ffb52e; color: #1a1200; }

@media (max-width: 30rem) {
  .scoreboard, .dial { padding: 0.5rem; }
  .dial { column-gap: 0.25rem; }
  .turns button { font-size: 0.8rem; }
}
