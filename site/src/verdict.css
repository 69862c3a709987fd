.verdict { display: grid; gap: 0.75rem; align-content: center; }
p, h2, ul { margin: 0; padding: 0; }

.eyebrow { color: #c3cad8; font-size: 0.8rem; font-weight: 600; letter-spacing: 0.14em; text-transform: uppercase; }
.reason { color: #c3cad8; }

h2 {
  color: var(--choice);
  font-size: clamp(2rem, 4.2vw, 3.4rem);
  font-weight: 800;
  line-height: 1.15;
  letter-spacing: -0.03em;
}

h2.fouled { color: var(--foul); }
h2.lost { color: #c3cad8; }

/* There's always room for three choices, so that the page doesn't jump as the clock changes. */
ul { display: grid; grid-template: repeat(3, 1.6rem) / auto 1fr 3.8rem; column-gap: 0.75rem; list-style: none; }
li { display: grid; grid-column: 1 / -1; grid-template-columns: subgrid; align-items: center; color: #c3cad8; }
li.best { color: #fff; }
b { text-align: right; font-variant-numeric: tabular-nums; }

.bar { height: 0.7rem; overflow: hidden; border-radius: 1rem; background: #ffffff1a; }
.bar span { display: block; height: 100%; background: var(--choice); opacity: 0.55; transition: width 0.2s; }
.best .bar span { opacity: 1; }
