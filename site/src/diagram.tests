import test_tabs { css, open_tab, wait }

with test_tabs

test "a last shot branches as worked out by hand" {
  tab = open_tab("/")
  tab.click("Our ball")
  tab.click(css("#square--2-2"))
  expect tab.texts(css(".root > *")) == ["Down 2 · 0:02 · our ball", "11.9% to win"]
  expect tab.texts(css(".level-1 > li > .node > :not(.fill)")) == [
    "We take a quick two", "9.0%", "Costs us 2.9% of games",
    "We take a quick three", "11.9%", "Our best choice",
  ]
  expect tab.texts(css(".level-2 .odds")) == ["18.0%", "72.0%", "10.0%", "11.9%", "78.1%", "10.0%"]
  expect tab.attribute(css(".best + ul > li:first-child"), "style") == "--weight: 0.1188;"
  expect tab.attribute(css(".best + ul > li:first-child .fill"), "style") == "width: 100%;"
  expect tab.texts(css(".level-2 b")) == ["50.0%", "0%", "0%", "100%", "0%", "0%"]
  expect tab.texts(css(".level-2 small"))[..4]
    == ["Overtime", "We lose by 2", "We lose by 2", "We win by 1"]
}

test "their best reply is the one that leaves us least, and it's the one that's opened" {
  tab = open_tab("/")
  expect tab.texts(css(".level-2 > li > .node:not(.luck) b")) == ["97.9%", "90.8%", "87.9%"]
  expect tab.texts(css(".best .title")) == ["We defend", "They take a quick three"]
  expect tab.texts(css(".level-3 .title"))[..4]
    == ["The three is good", "Miss, their rebound", "Miss, our rebound", "Turnover"]
  expect tab.texts(css(".level-3 small")) == [
    "Tied · 0:15 · our ball",
    "Up 3 · 0:14 · their ball",
    "Up 3 · 0:14 · our ball",
    "Up 3 · 0:15 · our ball",
    "Up 2 · 0:18 · they shoot one",
    "Up 3 · 0:18 · they shoot one",
  ]
}

test "a branch can be followed, and retraced" {
  tab = open_tab("/")
  tab.click(css(".node .title", text: "Free throw is good"))
  expect tab.texts(css("nav button")) == ["Start", "We foul", "Clean foul", "Free throw is good"]
  expect tab.texts(css(".root > *")) == ["Up 2 · 0:18 · they shoot one", "85.0% to win"]
  tab.click(css("nav button", text: "We foul"))
  expect tab.texts(css(".level-1 > li > .node .odds")) == ["96.0%", "4.0%"]
  tab.click("Start")
  expect tab.texts(css(".root > *")) == ["Up 3 · 0:20 · their ball", "87.9% to win"]
}

test "a walk outlasts a change of rates as far as it can, but not a new situation" {
  tab = open_tab("/")
  tab.click(css(".node .title", text: "Late foul, on a three"))
  tab.type("Our late fouls", "9")
  expect tab.texts(css("nav button")) == ["Start", "We foul", "Late foul, on a three"]
  tab.type("Our late fouls", "0")
  expect tab.texts(css("nav button")) == ["Start", "We foul"]
  tab.click("One second less")
  expect tab.texts(css("nav button")) == ["Start"]
}

test "the tree begins with their foul, if that's their best move" {
  tab = open_tab("/")
  tab.click("Our ball")
  expect tab.texts(css(".level-1 > li > .best .title")) == ["They foul"]
  expect tab.texts(css(".root b, .level-1 > li > .best b")) == ["96.9% to win", "96.9%"]
}

test "the tree begins with their foul, even if it gains too little to be the call" {
  tab = open_tab("/?game=7_29_ours")
  expect tab.texts(css(".root b")) == [">99.9% to win"]
  expect tab.texts(css(".level-1 > li > .best > :not(.fill)"))
    == ["They foul", ">99.9%", "Their best choice"]
}

test "a game is played out to the buzzer by the best choices, and can be played again" {
  tab = open_tab("/")
  tab.click("Our ball")
  tab.click(css("#square--2-2"))
  tab.type("Our threes", "0")
  tab.type("Our turnovers", "100")
  for button in ["Play it out", "Play again"] {
    tab.click(button)
    expect tab.texts(css("nav button")) == ["Start", "We take a quick two"]
    wait(1s)
    expect tab.texts(css("nav button")) == ["Start", "We take a quick two", "Turnover"]
    expect tab.texts(css(".root > *")) == ["We lose by 2", "0% to win"]
  }
}

test "a game that's playing stops for Pause, a step back or a new situation" {
  set_time_limit(120s)
  interruption = each("Pause", "Start", "One point more")
  tab = open_tab("/")
  tab.click("Play it out")
  expect tab.texts(css("nav button")) == ["Start", "We defend"]
  tab.click(interruption)
  trail = tab.texts(css("nav button"))
  wait(3s)
  expect tab.texts(css("nav button")) == trail and tab.is_visible("Play it out")
}

test "a last free throw branches as worked out by hand" {
  tab = open_tab("/?game=1_1_line")

  // A miss uses up the last second. A make (76%) leaves them a heave, and 90% × 6.6% of those win.
  expect tab.texts(css(".level-1 > li > .node > :not(.fill)")) == [
    "We try to make it", "95.5%", "Costs us 4.5% of games",
    "We miss on purpose", "100%", "Our best choice",
  ]
  expect tab.texts(css(".level-2 > li > .node small"))
    == ["Up 2 · 0:01 · their ball", "We win by 1", "We win by 1"]
}

test "when we hold the ball with a lead, the next box is the final score" {
  tab = open_tab("/?game=1_2_ours")
  tab.click(css(".node .title", text: "We run down the clock"))
  expect tab.texts(css(".root > *")) == ["We win by 1", "100% to win"]
  expect tab.count(css(".node")) == 0
}

test "when they hold the ball with a lead, we get no second chance to foul" {
  tab = open_tab("/?game=-3_8_theirs")
  tab.click(css(".level-1 > li > .node .title", text: "We defend"))
  tab.click(css(".level-1 > li > .node .title", text: "They run down the clock"))
  expect tab.texts(css("nav button")) == ["Start", "We defend", "They run down the clock"]
  expect tab.texts(css(".root > *")) == ["We lose by 3", "0% to win"]
  expect tab.count(css(".node")) == 0
}

test "the dice can roll every box, and not just the first" {
  set_time_limit(120s)
  tab = open_tab("/?game=-1_1_line")
  tab.type("Our free throws", "50")

  // The free throw ties the game or loses it, and fair dice give both within twenty tries.
  var seen = Set<Text>()
  for _ in 0..20 {
    tab.click("Play it out")
    wait(1s)
    seen.add(tab.texts(css("nav button"))[2])
    tab.click("Start")
    if seen.size == 2 { break }
  }

  expect seen.has("Free throw is good") and seen.has("No good")
}

test "a shot that the shot clock hurries is rebounded, and the tree gives the shot clock" {
  tab = open_tab("/?game=0_20_ours_2_0_0")
  expect tab.texts(css(".root span")) == ["Tied · 0:20 · our ball · 2 s on the shot clock"]
  tab.click(css(".level-1 > li > .node .title", text: "We take a quick two"))
  expect tab.texts(css(".level-1 > li > .node > :is(.odds, .title, small)")) == [
    "18.0%",
    "The two is good",
    "Up 2 · 0:18 · their ball",
    "20.2%",
    "Miss, our rebound",
    "Tied · 0:17 · our ball · 14 s on the shot clock",
    "51.8%",
    "Miss, their rebound",
    "Tied · 0:17 · their ball",
    "10.0%",
    "Turnover",
    "Tied · 0:18 · their ball",
  ]
}

test "a foul to give is named as one, and is gone whether it's clean or late" {
  tab = open_tab("/?game=1_6_theirs_full_1_0")
  expect tab.texts(css(".root span")) == ["Up 1 · 0:06 · their ball · we have 1 foul to give"]
  tab.click(css(".level-1 > li > .node .title", text: "We use a foul to give"))
  expect tab.texts(css(".level-1 > li > .node > :is(.odds, .title, small)")) == [
    "96.0%", "Foul to give, no free throws", "Up 1 · 0:04 · their ball",
    "4.0%", "Late foul, on a three", "Up 1 · 0:04 · they shoot three",
  ]
  tab.click(css(".level-1 > li > .node .title", text: "Foul to give, no free throws"))
  expect tab.texts(css(".level-1 > li > .node .title")) == ["We defend", "We foul"]
}

test "a foul to give can hand a leader enough of the shot clock to hold the ball" {
  tab = open_tab("/?game=-1_15_theirs_6_1_0")
  expect tab.texts(css(".level-1 > li > .node b")) == ["22.6%", "15.2%"]
  tab.click(css(".node .title", text: "Foul to give, no free throws"))
  expect tab.texts(css(".root span")) == ["Down 1 · 0:13 · their ball"]
  expect tab.texts(css(".level-1 > li > .node b")) == ["0%", "15.2%"]
}

test "a walk follows a change of the times, though its old readings of the shot clock are gone" {
  set_time_limit(120s)
  tab = open_tab("/?game=3_50_theirs_full_1_0")
  tab.click(css(".node .title", text: "Foul to give, no free throws"))
  for (number, value, state) in [
    ("Shot clock", "30", "Up 3 · 0:48 · their ball · 28 s on the shot clock"),
    ("Fouling", "4", "Up 3 · 0:46 · their ball · 26 s on the shot clock"),
    ("Getting a shot", "3", "Up 3 · 0:47 · their ball · 27 s on the shot clock"),
    ("Shot clock reset", "29", "Up 3 · 0:47 · their ball · 29 s on the shot clock"),
  ] {
    tab.type(number, value)
    expect tab.texts(css(".root span")) == [state]
    expect tab.texts(css(".level-1 > li > .node .title")) == ["We defend", "We foul"]
  }

  tab.click("Our fouls to give: 0")
  expect tab.texts(css("nav button")) == ["Start"]
}

test "a rate's tenth counts in the odds" {
  tab = open_tab("/?game=-2_20_ours")
  tab.type("Our threes", "36.4")
  expect tab.texts(css(".verdict .eyebrow, .verdict h2"))
    == ["The call · we win 24.7%", "Quick three"]
  tab.click(css(".node .title", text: "We take a quick three"))
  expect tab.texts(css(".level-1 > li > .node > :is(.odds, .title)")) == [
    "32.8%", "The three is good",
    "16.0%", "Miss, our rebound",
    "41.2%", "Miss, their rebound",
    "10.0%", "Turnover",
  ]
}
