import test_tabs { css, open_tab }

with test_tabs

test "the foot of the page says when a team can hold the ball" {
  rule =
    "If the offense is ahead, and the game clock is no more than what's left on the shot clock, "
      + "running down the clock means holding the ball to the buzzer. There's no shot, no turnover "
      + "and no second chance to foul, so that team wins."
  expect open_tab("/").texts(css("footer dd")).has(rule)
}

test "the foot of the page says that a hurried shot keeps its fraction" {
  rule = "keeps that part of its percentage, fraction and all: a fifth of 29% is 5.8%."
  expect open_tab("/").has_text(css("footer"), rule)
}

test "the foot of the page gives the rules for the shot clock and for fouls to give" {
  tab = open_tab("/")
  expect tab.has_text(css("footer"), "any offensive rebound sets it to the reset.")
  expect tab.has_text(css("footer"), "While the defense has one, any foul uses one up.")
  expect tab.has_text(css("footer"), "There are no timeouts, one-and-ones or accidental fouls")
}
