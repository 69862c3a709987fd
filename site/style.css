@import "stet/look";

@palette { color: #d9601a; gray: warm }

/* Each choice keeps one color wherever it's shown. */
:root {
  --defend: light-dark(#2470d6, #62a8ff);
  --foul: light-dark(#e04a22, #ff7d55);
  --run-clock: light-dark(#7d55d8, #b597ff);
  --two: light-dark(#0b9080, #3fd3bd);
  --three: light-dark(#cc8400, #ffc247);
  --make: light-dark(#3d9435, #7bd66f);
  --miss: light-dark(#d13d8c, #ff86c3);

  /* The scoreboard's lights, and whatever is picked or pointed at. */
  --amber: #ffb52e;

  --twig: light-dark(#c9bfae, #5b554a);
  --page-margin: max(1rem, (100% - 82rem) / 2, 2.5%);
}

.choice-any { --choice: light-dark(#a39b8f, #6f695f); }
.choice-defend { --choice: var(--defend); }
.choice-foul { --choice: var(--foul); }
.choice-run_clock { --choice: var(--run-clock); }
.choice-shoot_two { --choice: var(--two); }
.choice-shoot_three { --choice: var(--three); }
.choice-try_to_make { --choice: var(--make); }
.choice-miss_on_purpose { --choice: var(--miss); }

:root, body { margin: 0; background: light-dark(#f6f1e9, #15130f); }

.arena {
  display: grid;
  grid-template-columns: minmax(0, 1fr) minmax(0, 1fr);
  gap: 1.1rem 3rem;
  padding: 1.25rem var(--page-margin);
  border-bottom: 4px solid #d9601a;
  background: url(./court.svg) right center / auto 135% no-repeat, linear-gradient(115deg, #11151f, #1d2436);
  color: #fff;
}

.masthead { grid-column: 1 / -1; display: flex; gap: 1rem; align-items: center; justify-content: space-between; }
.masthead hgroup { display: flex; flex-wrap: wrap; gap: 0 1rem; align-items: baseline; }
.masthead h1 { margin: 0; font-size: 1.6rem; font-weight: 800; letter-spacing: -0.02em; }
.masthead em { color: var(--amber); font-weight: 500; }
.masthead p { margin: 0; color: #aab2c3; }

.workbench {
  display: grid;
  grid-template-columns: minmax(0, 1fr);
  gap: 1.25rem;
  align-items: start;
  padding: 1.25rem var(--page-margin) 3rem;
}

.panel { padding: 1rem 1.25rem 1.25rem; border: 1px solid var(--border); border-radius: 1rem; background: var(--card); }
.panel > header { display: flex; flex-wrap: wrap; gap: 0.5rem 1rem; align-items: center; justify-content: space-between; }
.panel > header hgroup { flex: 1 1 18rem; }
.panel > header h2 { margin: 0; font-size: 1.15rem; }
.panel > header p { margin: 0; color: var(--muted-foreground); }

/* Where there's room, the form has a column of its own, and stays in view as the rest scrolls. */
@media (min-width: 68rem) {
  .workbench { grid-template-columns: minmax(0, 1fr) 21rem; }

  .workbench > aside {
    position: sticky;
    top: 1rem;
    grid-area: 1 / 2 / span 4;
    max-height: calc(100dvh - 2rem);
    overflow-y: auto;
  }
}

@media (max-width: 52rem) {
  .arena { grid-template-columns: minmax(0, 1fr); }
  .workbench { gap: 0.75rem; padding: 0.75rem 0.5rem 2rem; }
  .panel { padding-inline: 0.85rem; }
}
