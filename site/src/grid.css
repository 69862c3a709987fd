hgroup p.common { color: var(--foreground); font-weight: 600; }

.squares { display: grid; margin-top: 0.9rem; border-radius: 0.25rem; outline-offset: 4px; user-select: none; }
.line { display: grid; grid-template-columns: 3.6rem; grid-auto-columns: minmax(0, 1fr); grid-auto-flow: column; }
.line > span { align-self: center; color: var(--muted-foreground); font-size: 0.72rem; line-height: 1; white-space: nowrap; }
.line:has([aria-selected="true"]) > span { color: var(--foreground); font-weight: 700; }
.axis > span { padding-top: 0.4rem; }
.axis > span + span { display: flex; justify-content: center; }

.square {
  --depth: 24%;
  position: relative;
  height: 1.5rem;
  background-color: color-mix(in oklab, var(--choice) var(--depth), var(--card));
  box-shadow: inset -1px -1px color-mix(in srgb, var(--card) 65%, transparent);
  font-size: 0.65rem;
  letter-spacing: -0.02em;
  font-variant-numeric: tabular-nums;
  line-height: 1.5rem;
  text-align: center;
  cursor: pointer;
  scroll-margin: 1rem;
}

.depth-1 { --depth: 42%; }
.depth-2 { --depth: 62%; }
.depth-3 { --depth: 84%; color: #000; }
.square.choice-any { --depth: 14%; color: var(--muted-foreground); }
.fouled { --corner: var(--foul); background-image: linear-gradient(225deg, var(--corner) 19%, transparent 21%); }

.flips-above::after, .flips-before::after { content: ""; position: absolute; inset: -1.5px -0.5px -0.5px -1.5px; z-index: 1; border: 0 solid var(--foreground); pointer-events: none; }
.flips-above::after { border-top-width: 2px; }
.flips-before::after { border-left-width: 2px; }

.square:hover { z-index: 2; outline: 2px solid var(--foreground); }

.square[aria-selected="true"] {
  z-index: 3;
  border-radius: 0.25rem;
  outline: 2px solid var(--foreground);
  box-shadow: 0 0 0 5px var(--amber);
  font-weight: 700;
}

.zoom-wide .square { height: 0.9rem; font-size: 0; }
section:has(.zoom-wide) .numbers { display: none; }

.legend { display: flex; flex-wrap: wrap; gap: 0.25rem 1rem; margin: 0.6rem 0 0; padding: 0; font-size: 0.8rem; list-style: none; }
.legend li { display: flex; gap: 0.35rem; align-items: center; }
.legend i { width: 0.8rem; height: 0.8rem; border-radius: 0.2rem; background-color: var(--choice); }
.legend .fouled { outline: 1px solid var(--border); background: linear-gradient(225deg, var(--corner) 40%, transparent 0); }
.numbers { margin-left: auto; color: var(--muted-foreground); }

/* A small screen has no room for numbers in the squares, so it spells out the selected one. */
.readout { display: none; margin: 0.75rem 0 0; font-weight: 600; }

.stretches { display: flex; flex-wrap: wrap; gap: 0.4rem; align-items: center; margin-top: 0.9rem; padding-top: 0.9rem; border-top: 1px solid var(--border); }
.stretches h3 { margin: 0 0.4rem 0 0; font-size: 0.95rem; }
.stretches button { border-color: transparent; background: color-mix(in oklab, var(--choice) 18%, var(--card)); font-weight: 400; }
.stretches button[aria-current="true"] { border-color: var(--choice); box-shadow: 0 0 0 1px var(--choice); }

@media (max-width: 46rem) {
  .square { font-size: 0; }
  .readout { display: block; }
  .legend .numbers { display: none; }
  .line { grid-template-columns: 3.1rem; }
}

/* Browsers drop backgrounds on paper and in high contrast, unless they're asked not to. The printer
   may have only black, or the reader may not tell colors apart, so each choice also gets a letter. */
@media print, (forced-colors: active) {
  section { break-inside: avoid; }
  .squares, .legend { color: var(--foreground); }
  .square, .legend i { display: grid; place-content: center; line-height: 1; print-color-adjust: exact; forced-color-adjust: none; }
  .square::before, .legend i::before { content: var(--letter, none); font-size: 0.65rem; font-style: normal; font-weight: 700; }
  .legend i { width: 1rem; height: 1rem; }
  .legend i::before { color: #000; }
  .fouled { --corner: currentColor; }
  .zoom-wide .square { align-content: end; height: 1.15rem; padding-bottom: 2px; }

  .choice-any { --letter: "="; }
  .choice-defend { --letter: "D"; }
  .choice-foul { --letter: "F"; }
  .choice-run_clock { --letter: "R"; }
  .choice-shoot_two { --letter: "2"; }
  .choice-shoot_three { --letter: "3"; }
  .choice-try_to_make { --letter: "T"; }
  .choice-miss_on_purpose { --letter: "M"; }

  /* The chosen square's ring mustn't hide a line or a letter, or pass for a line. */
  .square[aria-selected="true"] { border-radius: 0; outline-style: dotted; outline-offset: -1px; box-shadow: 0 0 0 1px var(--amber), inset 0 0 0 1px var(--amber); }
  .square::after { z-index: 4; }
}

@media (forced-colors: active) {
  .stretches button[aria-current="true"] { background: Highlight; color: HighlightText; }
}

/* A whole minute on a small screen has no room for letters. */
@media screen and (max-width: 40rem) {
  .zoom-wide .square::before { content: none; }
}
