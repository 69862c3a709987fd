# Reviews

## 2027-01-09, of 643db31

One bug, on touch screens. No wrong chance or call was found for the numbers that the page holds.

**Tried,** on the built page in Chromium:

- A separate model of README.md's rules, on 75 drawn links with ordinary, wild and extreme numbers.
  The calls, 112,500 squares of the grid and 3,000 cells of the table all agreed with it.
- Forty walks down the tree, checking the odds, the averages and the clock. Changing a number in the
  middle of a walk, and while the dice play.
- The ticket's six cases, odd text in fields and links, and editing in the middle of a number.
- Resetting twice and undoing both, reloading, going back, and picking a trial twice.
- A full minute with two fouls to give each, changes while the table is being worked out, and no
  worker. The table took about 5 s.
- A phone's screen and touches, emulated. No real phone and no other browser was tried.

### Bug: scrolling with a finger overwrites a rate

- **Input.** On a touch screen of 360 by 740, open `?game=2_4_theirs` and set Their threes to 35.4.
  The call is "Foul", 74.7%. Put a finger on that slider's track, near its left end, and swipe
  straight up to scroll the page.
- **Right answer.** The page scrolls, and the rate stays 35.4. The ticket and README.md say that a
  slider changes its rate only when it's moved, and the finger never went sideways.
- **What it did.** The page scrolled, and the rate became 0. The call became "Defend", 82.0%, off the
  screen, and the address was rewritten, with no message and no Undo. Starting elsewhere on the track
  gave 44 and 87. The same swipe on the Margin slider turned "Up 2" into "Down 12".

A bare slider does this too in Chromium 156. It counts here because a phone's user has to scroll past
twenty of them to reach the tree and the table.

### For the owner to decide

README.md allows or names most of these, but each could hurt a user.

1. **A link that's cut short can give another call, with no warning.**
   `?game=0_30_ours_full_0_0&numbers=50_33_76_28_14_10_4_50_33_76_28_14_10_4_5_2_1_24_50_14` gives
   "Run down the clock", 56.2%. Without its last three characters it passes for an older link, and
   gives "Quick two", 56.5%. Without four, overtime is 5%, and it gives "Quick three", 47.8%. A link
   that's cut at the `&`, or has `&amp;` there, silently gets the starting numbers.
2. **Undo can replace a number that was entered after the reset.** With Their threes at 35.4, press
   Reset, enter 40, enter 33 and press Undo. The field goes to 35.4, since 33 is its starting value.
   README.md said that any number changed since is kept, and now says what's proved.
3. **A reset can be undone for only ten seconds.** After that the numbers are gone, and Back doesn't
   bring them back.
4. **A reload drops a damaged link's warning.** With one rate of `74.45`, all twenty numbers become
   the starting ones, and the address is rewritten with them. A reload then shows them with no
   warning, though it was never dismissed.
5. **The table can say that the call holds above a cell that says "Nothing wins".** At
   `?game=-1_4_theirs` the call is "Foul", 5.7%. It says "The call holds through each of these
   changes", and leaves unmarked that a foul of 3 s or a rebound of 2 s takes away every chance.
6. **A lead of 25 counts as a win.** That's harmless as far as a search could find, but it can cost
   0.06 percentage points, where README.md said 0.05. This gives 66.2%, and 66.3% with no limit:
   `?game=-12_60_theirs&numbers=0_100_53.3_100_68.9_0_57.4_23.4_100_82.4_95_59.7_100_93.8_1_2_0_17_100_30`

## 2027-01-09, a second review, of a9f97ae

No new bug was found. The code hasn't changed since the review above, so its bug and its six points
are still open. This one looked where that one didn't.

**Tried,** on the built page in Chromium 156, with no real phone and no other browser:

- About 1,500 random uses of the mouse, the keys and Back. After every twelve, the page matched a
  fresh load of its own address, in its controls, call, grid, tree and table.
- Sixty drawn games, each seen from both benches. The two chances added up to 100% in all 90,000
  pairs of squares, and neither a bigger lead nor a better rate lowered a chance.
- In those games, the grid's lines and runs of seconds, and the table's marks, their place at the
  top and their count. Each of the 23 unmarked cells that named another choice was a toss-up with
  the call, as README.md allows.
- 2,000 games with the dice, which won 76.1% where the call said 76.2%.
- Back and Forward after moving a slider, with and without the browser's cache of pages. Ctrl+Z,
  pasting, double clicks, Undo by the keyboard, and many notices on top of a link's warning.
- Serving it from oddly named folders, and links with escapes or a repeated part.
- A worker's script that's missing, cut short or replaced by a web page. Leaving or freezing the tab
  while the table is worked out. Memory, which stayed level over 160 changes.
- Widths from 320 to 2,560, dark mode, high contrast and printing.

### For the owner to decide

These go on from the six above. No rule forbids them, but each could hurt a user.

7. **A look at another tab in the middle of a number can drop its point.** At `?game=3_10_theirs`,
   type "9." in Our turnovers, switch to another tab, come back and type "5". The switch ends the
   edit and rewrites the field as "9", though the cursor is still in it, so the rate becomes 95 with
   no message. The call is "Foul", 88.9%, where 9.5 gives "Defend", 91.5%. An analyst who copies from
   a stat sheet in another tab could meet this.
8. **On paper and in high contrast, the grid doesn't show the calls.** Print `?game=2_4_theirs`
   without background graphics, or turn on forced colors (which was emulated). The squares' colors,
   the lines where the call flips and the legend's colors all vanish, which leaves only the chances.
9. **Holding an arrow key on a rate's slider stalls the page if there are fouls to give.** At
   `?game=0_60_ours_full_2_2`, one second of key repeats (30) took 4 s to catch up, and 7 s with the
   slowest numbers tried. A single change took under 0.4 s, and dragging kept up.
10. **The fifth point also happens the other way round.** At `?game=-4_3_line` the call is "Nothing
    wins", and the table says that it "holds through each of these changes". Yet a foul of 1 s or a
    rebound of 0 s gives "Try to make it", 0.1%, and neither is marked.
