.scoreboard {
  display: grid;
  grid-template-columns: 1fr 1fr;
  gap: 0.75rem;
  align-content: space-between;
  padding: 0.75rem;
  border: 1px solid #2b3140;
  border-radius: 1rem;
  background: #07090d;
  box-shadow: 0 1rem 2.5rem #0006;
}

.dial {
  display: grid;
  grid-template-columns: auto minmax(0, 1fr) auto;
  gap: 0.25rem 0.5rem;
  align-items: center;
  padding: 0.75rem;
  border-radius: 0.6rem;
  background: radial-gradient(#ffffff12 1px, transparent 1.2px) 0 0 / 6px 6px, #10131a;
}

.name, .reading, .minor-reading { grid-column: 1 / -1; text-align: center; text-transform: uppercase; }
.name { color: #9aa3b5; font-size: 0.72rem; font-weight: 600; letter-spacing: 0.18em; }

.reading, .minor-reading {
  color: var(--amber);
  font: 700 clamp(1.6rem, 4vw, 3.1rem) / 1.35 ui-monospace, "SF Mono", Menlo, Consolas, monospace;
  letter-spacing: -0.03em;
  word-spacing: -0.3em;
  white-space: nowrap;
  text-shadow: 0 0 1.2rem #ff9d0077;
}

.minor-reading { font-size: 1.6rem; text-transform: none; }
.off .minor-reading { color: #6b7385; text-shadow: none; }

.fouls { grid-template-columns: minmax(0, 1fr); }
.counts { display: grid; grid-template-columns: 2.4rem repeat(3, minmax(0, 1fr)); gap: 0.25rem; align-items: center; }
.counts span { color: #9aa3b5; font-size: 0.8rem; }
.counts button { min-width: 0; padding-inline: 0; border-color: #2b3140; background: #07090d; }

.slider { width: 100%; min-width: 0; accent-color: var(--amber); }

.turns { grid-column: 1 / -1; display: flex; gap: 0.5rem; }
.turns button { flex: 1 1 auto; padding-inline: 0.5rem; border-color: #2b3140; background: #10131a; }
button[aria-pressed="true"] { border-color: var(--amber); background: var(--amber); color: #1a1200; }

@media (max-width: 30rem) {
  .scoreboard, .dial { padding: 0.5rem; }
  .dial { column-gap: 0.25rem; }
  .turns button { font-size: 0.8rem; }

  /* These two get the whole width, which leaves a finger room to slide and to tap. */
  .scoreboard { gap: 0.5rem; }
  .minor, .fouls { grid-column: 1 / -1; row-gap: 0; padding-top: 0.25rem; }
  .minor .name { grid-area: 1 / 1 / 2 / -1; text-align: left; }
  .minor-reading { grid-area: 1 / 1 / 2 / -1; font-size: 1.3rem; text-align: right; }
  .fouls { grid-template-columns: 1fr 1fr; column-gap: 1rem; }
  .fouls .name { text-align: left; }
  .counts { grid-template-columns: repeat(3, minmax(0, 1fr)); row-gap: 0; }
  .counts span { grid-column: 1 / -1; }
}
