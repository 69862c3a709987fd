import test_tabs { css, open_tab, wait }

with test_tabs

test "the trials for a last shot are those worked out by hand" {
  tab = open_tab("/?game=-2_2_ours")
  wait(1s)

  // A hurried three wins 90% × 13.2% of games, and a hurried two 90% × 20% × 50%. Ten points more
  // on twos or in overtime still leaves the two short, at 10.8%.
  expect tab.texts(css("tbody tr:first-child td"))
    == ["Our threes now 33%", "At 23% Quick two 9.0%", "At 43% Quick three 15.5%"]
  expect tab.texts(css(".marked")) == ["At 23% Quick two 9.0%"]
  expect tab.texts(css("tbody tr:nth-child(2) td"))
    == ["Getting a shot now 5s", "At 4s Quick three 14.9%", "At 6s Quick three 9.9%"]
  expect tab.is_visible(
    "For 1 of the 20 numbers, a change below flips the call. Pick one to apply it."
  )
  expect tab.count(css("tbody tr")) == 5
  tab.click("Show all 20")
  expect tab.count(css("tbody tr")) == 20
}

test "a trial can be applied, and the table is out of use until it has caught up" {
  tab = open_tab("/?game=-2_2_ours")
  wait(1s)
  tab.click(css(".marked"))
  expect tab.value("Our threes") == "23" and tab.texts(css(".verdict h2")) == ["Quick two"]
  expect tab.is_visible("Working it out…") and tab.is_disabled(css(".marked"))
  wait(1s)
  expect tab.texts(css(".marked")).has("At 33% Quick three 11.9%")
}

test "a number isn't tried past its limit" {
  tab = open_tab("/?game=-2_2_ours")
  tab.type("Our turnovers", "0")
  tab.type("Our threes", "95")
  wait(1s)
  expect tab.is_visible("At its limit")
  expect tab.texts(css(".result")).has("At 100% Quick three 40.0%")

  // With a quicker foul they'd send us to the line. Two shots tie 76%² of the time, and we win
  // 45.5% of those, since they get a last heave. That's 26.3%, and three shots (4%) give 59.5%.
  expect tab.texts(css(".marked")) == ["At 1s Expect a foul 27.6%"]

  // With one second left, no foul is quick enough.
  tab.click("One second less")
  wait(1s)
  expect tab.is_visible("The call holds through each of these changes. Pick one to apply it.")
}

test "a number is marked if it leaves the call behind, even where the two that pass it are level" {
  tab = open_tab("/?game=-1_58_ours")
  tab.type("Shot clock reset", "24")
  wait(1s)
  expect tab.texts(css(".verdict h2")) == ["Run down the clock"]
  expect tab.texts(css(".marked")).has("At 18s Quick two 43.3%")
}

test "the table is out of use after a change of the clock too" {
  tab = open_tab("/?game=-2_2_ours")
  wait(1s)
  tab.click("One second more")
  expect tab.is_visible("Working it out…") and tab.is_disabled(css(".marked"))
}

test "a trial has the color of its own call" {
  tab = open_tab("/?game=-2_2_ours")
  wait(1s)
  expect tab.texts(css(".result.choice-shoot_two")) == ["At 23% Quick two 9.0%"]
  expect tab.count(css(".result.fouled")) == 0
  tab.type("Our threes", "95")
  wait(1s)
  expect tab.texts(css(".result.fouled b")) == ["Expect a foul"]
}

test "a foul that gains them next to nothing doesn't flip the call" {
  set_time_limit(120s)
  tab = open_tab("/?game=-12_60_ours")
  wait(1s)
  expect tab.texts(css(".verdict h2")) == ["Quick three"]
  expect tab.is_visible("The call holds through each of these changes. Pick one to apply it.")
  tab.click("Show all 20")
  expect not tab.has_text(css("tbody"), "Expect a foul") and tab.count(css(".result.fouled")) == 0
}

test "a trial says that nothing wins, unless its change gives a choice some chance" {
  tab = open_tab("/?game=-1_3_theirs")
  wait(1s)
  tab.click("Show all 20")

  // They use up the last second by missing on purpose, unless the foul or the rebound is quicker.
  expect tab.texts(css(".marked b")) == ["Foul", "Foul"]
  expect tab.texts(css(".result:not(.marked) b")) == List.filled(37, "Nothing wins")
  expect tab.count(css(".result.lost")) == 37
}

test "a trial that takes away our last chance is marked, counted and put first" {
  tab = open_tab("/?game=-1_4_theirs")
  wait(1s)
  expect tab.texts(css(".verdict h2:not(.lost)")) == ["Foul"]

  // With a slower rebound or foul nothing wins, though a foul is as good as anything else.
  expect tab.texts(css(".result.lost")) == ["At 2s Nothing wins 0%", "At 3s Nothing wins 0%"]
  expect tab.texts(css(".marked")) == ["At 2s Nothing wins 0%", "At 3s Nothing wins 0%"]
  expect tab.texts(css("tbody td:first-child"))[..2] == ["Rebounding now 1s", "Fouling now 2s"]
  expect tab.is_visible(
    "For 2 of the 20 numbers, a change below flips the call. Pick one to apply it."
  )

  tab.type("Clock", "3")
  tab.type("Rebounding", "0")
  wait(1s)
  expect tab.texts(css(".marked")) == ["At 3s Nothing wins 0%", "At 1s Nothing wins 0%"]
}

test "a trial that gives a lost game a chance is marked, and with none the call holds" {
  tab = open_tab("/?game=-4_3_line")
  wait(1s)
  expect tab.texts(css(".verdict h2")) == ["Nothing wins"]
  expect tab.texts(css("tr:has(.marked) td:first-child, .marked")) == [
    "Fouling now 2s",
    "At 1s Try to make it 0.1%",
    "Rebounding now 1s",
    "At 0s Try to make it 0.1%",
  ]
  expect tab.is_visible(
    "For 2 of the 20 numbers, a change below flips the call. Pick one to apply it."
  )

  tab.visit("/?game=-12_3_theirs")
  wait(1s)
  tab.click("Show all 20")
  expect tab.texts(css(".result b")) == List.filled(39, "Nothing wins")
  expect tab.count(css(".marked")) == 0
  expect tab.is_visible("The call holds through each of these changes. Pick one to apply it.")
}

test "a trial that reads 0% only because they would foul first isn't marked" {
  tab = open_tab("/?game=-3_3_ours")
  wait(1s)
  expect tab.texts(css(".verdict .eyebrow, .verdict h2"))
    == ["The call · we win 0.8%", "Expect a foul"]
  tab.click("Show all 20")
  expect tab.texts(css("tr:has(.marked) td:first-child, .marked"))
    == ["Fouling now 2s", "At 3s Quick three 8.9%"]
  cells = tab.texts(css("tbody td")).join(" | ")
  expect cells.contains("Their late fouls now 4% | At 0% Expect a foul 0% |")
  tab.click("Show fewer")
  expect tab.count(css("tbody tr")) == 5
}

test "a trial that leaves no time for the foul that was called is marked" {
  tab = open_tab("/?game=3_3_theirs")
  wait(1s)
  expect tab.texts(css(".verdict .eyebrow, .verdict h2")) == ["The call · we win 99.2%", "Foul"]
  expect tab.texts(css("tr:has(.marked) td:first-child, .marked"))
    == ["Fouling now 2s", "At 3s Defend 91.1%"]
}

test "a full shot clock follows a trial of its length, and any other reading stays as it is" {
  set_time_limit(120s)
  tab = open_tab("/?game=-2_29_theirs")
  wait(1s)
  expect tab.texts(css(".result")).has("At 30s Foul 9.9%")
  tab.type("Shot clock left", "20")
  wait(1s)
  tab.click("Show all 20")
  results = tab.texts(css(".result"))
  expect results.has("At 30s Defend 9.9%") and results.has("At 18s Defend 11.0%")
}

test "the trials are played with the fouls to give" {
  tab = open_tab("/?game=1_6_theirs_full_1_0")
  wait(1s)
  tab.click("Show all 20")
  expect tab.texts(css("tbody tr:last-child td"))
    == ["Shot clock reset now 14s", "At its limit", "At 20s Foul 62.8%"]
}

test "the trials keep a rate's tenth, and so does picking one" {
  tab = open_tab("/?game=2_4_theirs")
  tab.type("Their threes", "35.4")
  wait(1s)
  cells = tab.texts(css("tbody td")).join(" | ")
  expect cells.contains("Their threes now 35.4% | At 25.4% Defend 81.7% | At 45.4% Foul 74.6%")
  tab.click(css(".result", text: "At 25.4% Defend 81.7%"))
  expect tab.value("Their threes") == "25.4" and tab.is_visible("The call · we win 81.7%")
}

test "a rate with a tenth is tried no further than 0 or 100" {
  tab = open_tab("/?game=2_4_theirs")
  tab.type("Our late fouls", "4.5")
  tab.type("Our free throws", "99.9")
  wait(1s)
  tab.click("Show all 20")
  rates = tab.texts(css("tbody .muted")).join(" | ")
  expect rates.contains("now 4.5% | At 0% | At 14.5%")
  expect rates.contains("now 99.9% | At 89.9% | At 100%")
}
