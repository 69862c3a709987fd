import test_tabs { css, open_tab }

with test_tabs

test "each classic question sets the scoreboard, and gets its answer" {
  tab = open_tab("/")
  for (question, margin, clock, answer) in [
    ("…with six seconds left?", "Up 3", "0:06", "Foul"),
    ("Play for the stop?", "Down 2", "0:29", "Defend"),
    ("Two-for-one?", "Tied", "0:36", "Quick two"),
    ("Go for the tie or the win?", "Down 2", "0:04", "Quick three"),
    ("Miss it on purpose?", "Down 2", "0:03", "Miss on purpose"),
    ("Foul up three?", "Up 3", "0:20", "Defend"),
  ] {
    tab.click(question)
    expect tab.texts(css(".reading, .verdict h2")) == [margin, clock, answer]
    expect tab.texts(css(".classics [aria-pressed=true]")) == [question]
  }
}
