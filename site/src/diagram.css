section { container-type: inline-size; outline: none; }

nav { scroll-margin-top: 5rem; display: flex; flex-wrap: wrap; align-items: center; margin: 0.6rem 0 0.5rem -0.5rem; color: var(--muted-foreground); }
nav button:disabled { color: var(--foreground); opacity: 1; }

.root {
  position: relative;
  z-index: 1;
  display: inline-flex;
  gap: 1.25rem;
  margin: 0;
  padding: 0.55rem 0.9rem;
  border-radius: 0.6rem;
  background: #0b0e15;
  color: var(--amber);
  font-weight: 600;
}

.root b { color: #fff; white-space: nowrap; }
.root.final { display: grid; gap: 0; padding: 2.5rem 1rem; text-align: center; }
.root.final span { font-size: 2rem; text-shadow: 0 0 1.2rem #ff9d0077; }

/* A list hangs from a trunk on its left, and each item has a twig that's as thick as it's likely. */
ul { --reach: 3.4rem; margin: 0; padding: 0; list-style: none; }
li { position: relative; display: flex; align-items: flex-start; padding: 0.2rem 0 0.2rem var(--reach); }
li::before, li::after { content: ""; position: absolute; left: 0; background: var(--twig); print-color-adjust: exact; forced-color-adjust: none; }
li::before { top: 0; bottom: 0; width: 2px; }
li:last-child::before { bottom: auto; height: 1.7rem; }
li::after { top: 1.7rem; width: var(--reach); height: calc(1.5px + 5px * var(--weight)); translate: 0 -50%; }

.level-1 { margin-left: 1rem; }
.level-1:not(:has(> li > .luck)) { --reach: 1.25rem; }
.level-1 > li { padding-top: 0.8rem; }
.level-1 > li::after { top: 2.3rem; }
.level-1 > li:last-child::before { height: 2.3rem; }

.node {
  position: relative;
  display: grid;
  flex: none;
  grid-template-columns: 1fr auto;
  gap: 0 0.4rem;
  align-content: center;
  width: 13rem;
  min-height: 3rem;
  padding: 0.25rem 0.6rem 0.4rem;
  border: 1px solid var(--twig);
  border-radius: 0.55rem;
  background: var(--card);
  font-size: 0.82rem;
  line-height: 1.3;
  text-align: left;
  white-space: normal;
}

.node:hover { box-shadow: 0 0 0 3px var(--amber); }
.node.luck { --choice: #8c8475; border-style: dashed; }
.node.best { border-color: var(--choice); background: color-mix(in oklab, var(--choice) 16%, var(--card)); }
.title { font-weight: 500; }
.best .title { font-weight: 700; }
b { font-variant-numeric: tabular-nums; }
small { grid-column: 1 / -1; color: var(--muted-foreground); font-size: 0.72rem; }
.fill { position: absolute; bottom: 0; left: 0; height: 3px; border-radius: 0 0 0 0.5rem; background: var(--choice); mask: linear-gradient(90deg, transparent, #000 0.4rem); }
.odds { position: absolute; top: 0.15rem; right: 100%; margin-right: 0.35rem; color: var(--muted-foreground); font-size: 0.72rem; }

@container (min-width: 48rem) {
  .node { width: calc((100cqw - 11.4rem) / 3); }
  li > ul { --reach: 2.9rem; margin: -0.2rem 0 0 0.5rem; }
  li > ul > li:first-child::before { top: 1.7rem; }
  li > ul > li:only-child::before { height: 0; }
  li > ul > li:first-child::after { left: -0.5rem; width: calc(var(--reach) + 0.5rem); }
}

/* Where three columns don't fit, the tree grows downward. */
@container (width < 48rem) {
  li { flex-direction: column; align-items: stretch; }
  li > ul { --reach: 2.8rem; margin-left: 0.5rem; }
  li > ul:not(:has(> li > .luck)) { --reach: 0.9rem; }
  .node { width: 100%; max-width: 22rem; }
}
