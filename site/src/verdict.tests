import test_tabs { css, open_tab }

with test_tabs

const may_foul = "They may foul first, which costs us less than 0.05 percentage points."

// The call, and how it compares with the other choices.

test "up three with six seconds left, the call is to foul, as in README.md" {
  tab = open_tab("/?game=3_6_theirs")
  expect tab.texts(css(".verdict .eyebrow, .verdict h2")) == ["The call · we win 95.4%", "Foul"]
  expect tab.texts(css(".verdict li b")) == ["86.5%", "95.4%"]
  expect tab.is_visible("It beats “Defend” by 8.9 percentage points.")
}

test "with one shot left, the chances are those worked out by hand" {
  tab = open_tab("/")
  tab.click("Our ball")
  tab.type("Margin", "-2")
  tab.type("Clock", "2")

  // We get a shot 90% of the time, at two fifths of the usual percentage. A two (20%) ties, which
  // is worth half, and a three (13.2%) wins.
  expect tab.texts(css(".verdict li span:first-child:not(.bar span)"))
    == ["Quick two", "Quick three"]
  expect tab.texts(css(".verdict li b")) == ["9.0%", "11.9%"]
  expect tab.texts(css(".verdict h2")) == ["Quick three"]
  expect tab.is_visible("The call · we win 11.9%")
  expect tab.is_visible("It beats “Quick two” by 2.9 percentage points.")
  expect tab.attribute(css(".verdict .best .bar span"), "style") == "width: 11.88%;"
}

test "with three choices, the call is compared with the second best" {
  tab = open_tab("/?game=-3_20_ours")
  expect tab.texts(css(".verdict li b")) == ["2.1%", "9.2%", "12.1%"]
  expect tab.is_visible("It beats “Quick two” by 3.0 percentage points.")
}

test "at the line, the call names the free throw's two choices" {
  tab = open_tab("/?game=1_1_line")

  // A miss uses up the last second. A make (76%) leaves them a heave, and 90% × 6.6% of those win.
  expect tab.texts(css(".verdict li > span:first-child")) == ["Try to make it", "Miss on purpose"]
  expect tab.texts(css(".verdict li b")) == ["95.5%", "100%"]
  expect tab.is_visible("It beats “Try to make it” by 4.5 percentage points.")
}

test "the page says when there's nothing to choose between" {
  tab = open_tab("/")
  tab.type("Clock", "2")
  expect tab.is_visible("There's no time left to foul.")
  tab.type("Clock", "4")
  tab.type("Margin", "12")
  expect tab.is_visible("It's a toss-up: “Foul” is as good, or nearly.")
  tab.type("Margin", "-12")
  expect tab.is_visible("Nothing wins from here, so the choice makes no difference.")
}

// Holding the ball.

test "a leader with the ball is told to run down the clock, even if a shot is as safe" {
  tab = open_tab("/?game=1_2_ours")
  expect tab.texts(css(".verdict h2")) == ["Run down the clock"]
  expect tab.is_visible("The call · we win 100%")
  expect tab.texts(css(".verdict li > span:first-child"))
    == ["Run down the clock", "Quick two", "Quick three"]
  expect tab.texts(css(".verdict li b")) == ["100%", "100%", "100%"]
}

test "a leader expects a foul, and wins for certain if none comes" {
  tab = open_tab("/?game=1_6_ours")
  expect tab.texts(css(".verdict h2.fouled")) == ["Expect a foul"]
  expect tab.is_visible("The call · we win 90.8%")
  expect tab.texts(css(".verdict li b")) == ["100%", "97.8%", "99.1%"]
}

test "a team that's behind has to foul a leader who can hold the ball" {
  tab = open_tab("/?game=-3_8_theirs")
  expect tab.texts(css(".verdict h2.choice-foul")) == ["Foul"]
  expect tab.texts(css(".verdict li b")) == ["0%", "0.1%"]
}

test "defending has a chance only if the shot clock makes the leader shoot" {
  tab = open_tab("/?game=-1_24_theirs")
  tab.type("Shot clock reset", "30")
  expect tab.texts(css(".verdict li b")) == ["0%", "18.0%"]
  tab.type("Clock", "25")
  expect tab.texts(css(".verdict li b")) == ["9.2%", "18.1%"]
  tab.type("Clock", "28")
  expect tab.texts(css(".verdict li b")) == ["13.0%", "18.5%"]
  tab.type("Shot clock", "30")
  expect tab.texts(css(".verdict li b")) == ["0%", "18.7%"]
}

test "a team that's tied can't hold the ball to the buzzer" {
  tab = open_tab("/?game=0_4_ours")
  expect tab.texts(css(".verdict li > span:first-child")) == ["Quick two", "Quick three"]
  expect tab.texts(css(".verdict li b")) == ["68.0%", "61.9%"]
}

// Hurried shots.

test "a fraction of a percent decides between two hurried shots" {
  tab = open_tab("/?game=-2_1_ours")
  tab.type("Our twos", "55")
  tab.type("Our threes", "29")

  // The two wins 90% × 11% × 50% of games, which is 4.95%, and the three 90% × 5.8%, or 5.22%.
  expect tab.texts(css(".verdict h2")) == ["Quick three"]
  expect tab.is_visible("The call · we win 5.2%")
  expect tab.texts(css(".verdict li b")) == ["5.0%", "5.2%"]
}

test "a hurried three keeps its fraction, whether or not it comes out even" {
  // 90% × 19.8% × 50% is 8.91%.
  tab = open_tab("/?game=-3_3_ours")
  expect tab.texts(css(".verdict h2, .verdict li b")) == ["Expect a foul", "0%", "8.9%"]
  expect tab.is_visible("The call · we win 0.8%")

  // 90% × 33% ÷ 7 × 50% is 2.12%.
  tab.type("Clock", "1")
  tab.type("Getting a shot", "7")
  expect tab.texts(css(".verdict h2")) == ["Quick three"]
  expect tab.is_visible("The call · we win 2.1%")
}

// Expecting a foul.

test "if their best move is to foul first, the chance that's announced allows for it" {
  tab = open_tab("/")
  tab.type("Margin", "-1")
  expect tab.texts(css(".verdict li b")) == ["0%", "17.2%"]

  // The teams are alike, so this is the same game from the other bench.
  tab.type("Margin", "1")
  tab.click("Our ball")
  expect tab.texts(css(".verdict h2")) == ["Expect a foul"]
  expect tab.is_visible("The call · we win 82.8%")
  expect tab.texts(css(".verdict .best b")) == ["100%"]
}

test "a foul is expected once it costs us 0.05 percentage points" {
  // It costs 0.043 points here.
  tab = open_tab("/?game=7_29_ours")
  expect tab.texts(css(".verdict h2, .verdict .best b")) == ["Run down the clock", "100%"]
  expect tab.is_visible("The call · we win >99.9%")
  expect tab.texts(css(".reason")) == ["It beats “Quick two” by 0.1 percentage points. {may_foul}"]

  // With a second more, it costs 0.053.
  tab.click("One second more")
  expect tab.texts(css(".verdict h2, .reason"))
    == ["Expect a foul", "Their best move is to foul at once. If they let us play instead:"]
  expect tab.is_visible("The call · we win 99.9%")
  expect tab.count(css("#square-7-29.fouled")) == 0 and tab.count(css("#square-7-30.fouled")) == 1
  expect tab.attribute(css("#square-7-29"), "aria-label")
    == "Up 7, 0:29: Run down the clock. We win >99.9%."
}

test "a foul that gains them next to nothing doesn't hide the one shot that could win" {
  tab = open_tab("/?game=-12_38_ours&numbers=42_32_79_40_24_16_4_53_33_76_39_5_9_0_5_4_0_24_50")
  expect tab.texts(css(".verdict h2")) == ["Quick three"]
  expect tab.is_visible("The call · we win <0.1%")
  expect not tab.has_text(css(".reason"), "foul")
}

test "a small foul is mentioned by how the two figures read, and not by its size" {
  // A foul takes 0.354% down to 0.338%.
  tab = open_tab("/?game=-7_27_ours")
  expect tab.texts(css(".verdict .eyebrow, .verdict .best b")) == ["The call · we win 0.3%", "0.4%"]
  expect tab.texts(css(".reason")) == ["It beats “Quick two” by 0.2 percentage points. {may_foul}"]

  // It takes 0.894% down to 0.853%.
  tab.visit("/?game=-6_24_ours")
  expect tab.texts(css(".verdict .eyebrow, .verdict .best b")) == ["The call · we win 0.9%", "0.9%"]
  expect tab.texts(css(".reason")) == ["It beats “Quick two” by 0.5 percentage points."]
}

test "our shot is named even if a small foul would take away its whole chance" {
  tab = open_tab("/?game=-3_3_ours")
  tab.type("Our threes", "1")
  tab.type("Our turnovers", "90")
  tab.type("Their late fouls", "0")

  // The three wins 10% × 0.6% × 50% of games, or 0.03%. Two free throws can't win any.
  expect tab.texts(css(".verdict .eyebrow, .verdict h2, .verdict .best b"))
    == ["The call · we win 0%", "Quick three", "<0.1%"]
  expect tab.texts(css(".reason"))
    == ["It's a toss-up: “Quick two” is as good, or nearly. {may_foul}"]
}

// Games that are lost, or nearly.

test "a lost game is called lost, whoever has the ball" {
  game = each("-5_7_ours", "-12_5_theirs", "-8_1_line")
  tab = open_tab("/?game={game}")
  expect tab.texts(css(".verdict h2, .reason"))
    == ["Nothing wins", "Nothing wins from here, so the choice makes no difference."]
  expect tab.is_visible("The call · we win 0%") and tab.count(css("h2.lost")) == 1
}

test "the page doesn't give up while one choice can still win" {
  tab = open_tab("/?game=-1_24_theirs")
  expect tab.texts(css(".reason")) == ["It beats “Defend” by 18.0 percentage points."]
}

test "the page doesn't give up on a chance of less than a billionth" {
  // Defending can't win this. Fouling can, about four times in ten billion.
  tab = open_tab("/?game=-12_30_theirs")
  expect tab.texts(css(".verdict li b")) == ["0%", "<0.1%"]
  expect tab.texts(css(".verdict h2, .reason"))
    == ["Foul", "It's a toss-up: “Defend” is as good, or nearly."]
}
