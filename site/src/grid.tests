import test_tabs { css, open_tab }
import ./advice { Advice, advise }
import ./scope { Scope }
import ./setup { Setup }
import ./situation { Turn }
import ./solver { solve }

with test_tabs

test "the squares show the chances worked out by hand" {
  tab = open_tab("/")
  tab.click("Our ball")

  // With 1 to 4 seconds, a two is made 10% to 40% of the time, and we get a shot in 90% of games.
  expect [1, 2, 3, 4].map(second => tab.texts(css("#square--1-{second}"))[0])
    == ["9", "18", "27", "36"]
  expect tab.attribute(css("#square--1-2"), "aria-label")
    == "Down 1, 0:02: Quick two. We win 18.0%."
  expect tab.count(css("#square--1-2.choice-shoot_two.depth-3")) == 1
  expect tab.count(css("#square--2-2.choice-shoot_three.depth-2")) == 1
  expect tab.count(css("#square--4-2.choice-any")) == 1
  expect tab.count(css("#square-1-20.fouled")) == 1 and tab.count(css("#square--1-2.fouled")) == 0
  expect tab.attribute(css("#square-1-20"), "aria-label")
    == "Up 1, 0:20: Expect a foul. We win 82.8%."
  expect tab.texts(css("#square-1-20")) == ["83"]
}

test "the axes and the legend name what's drawn" {
  tab = open_tab("/")
  margins = tab.texts(css("[role=rowheader]"))
  expect margins.size == 13 and margins[0] == "Up 6" and margins[6] == "Tied"
  expect tab.count(css(".line:nth-child(4) > #square-3-10:nth-child(11)")) == 1
  expect tab.texts(css(".axis > :nth-child(11)")) == ["10s"]
  expect tab.texts(css(".legend li"))[..3] == ["Defend", "Foul", "Toss-up"]
}

test "a line is drawn where the call flips, and the selected row is put into words" {
  tab = open_tab("/")
  expect tab.texts(css(".stretches button"))
    == ["Defend 1–2 s", "Foul 3–9 s", "Defend 10–11 s", "Foul 12 s", "Defend 13–30 s"]
  expect List
      .filled_by(30, i => i + 1)
      .filter(second => tab.count(css("#square-3-{second}.flips-before")) == 1)
    == [3, 10, 12, 13]
  expect tab.count(css("#square-0-20.flips-above")) == 1
  expect tab.count(css("#square-1-20.flips-above")) == 0

  tab.click("Foul 3–9 s")
  expect tab.texts(css(".reading")) == ["Up 3", "0:09"]
  expect tab.texts(css(".verdict h2")) == ["Foul"]
  expect tab.texts(css(".stretches [aria-current=true]")) == ["Foul 3–9 s"]
}

test "the grid follows the rates" {
  tab = open_tab("/")
  tab.type("Their threes", "0")
  expect tab.count(css("#square-3-5.choice-defend")) == 1
  expect tab.texts(css("#square-3-5")) == ["100"]
}

test "a click or an arrow key moves the situation, as far as the grid goes" {
  tab = open_tab("/")
  tab.click(css("#square--2-2"))
  expect tab.texts(css(".reading")) == ["Down 2", "0:02"]
  for key in ["left", "left", "up"] { tab.press_in(css(".squares"), key) }
  expect tab.texts(css(".reading")) == ["Down 1", "0:01"]
  for key in ["right", "down", "down"] { tab.press_in(css(".squares"), key) }
  expect tab.attribute(css(".square[aria-selected=true]"), "id") == "square--3-2"
}

test "the grid widens to show the situation, and a click doesn't narrow it again" {
  tab = open_tab("/")
  tab.type("Clock", "31")
  expect tab.count(css(".square")) == 25 * 60 and tab.is_disabled("Last 30 s")
  tab.click(css("#square-0-5"))
  expect tab.count(css(".square")) == 25 * 60
  tab.click("Last 30 s")
  expect tab.count(css(".square")) == 13 * 30
  tab.type("Margin", "-7")
  expect tab.texts(css(".stretches h3")) == ["Down 7"]
}

test "no square has the color of a shot while a leader can hold the ball" {
  tab = open_tab("/?game=1_6_ours")
  for second in 1..=24 {
    square = "#square-1-{second}"
    expect tab.count(css("{square}.choice-run_clock, {square}.choice-any")) == 1
  }
}

// The classes that a square should have, from its advice and that of its neighbors.
fn classes(advice: Advice, above: Advice?, before: Advice?) -> List<Text> {
  gap = F64(advice.edge()) / 1e7
  depth = if gap >= 5.0 { 3 } else if gap >= 2.0 { 2 } else if gap >= 0.5 { 1 } else { 0 }
  name = if advice.is_toss_up() { "any" } else { advice.best.choice.name }
  var names: List<Text> = ["square", "choice-{name}", "depth-{depth}"]
  if advice.expects_foul() { names.push("fouled") }
  if above is some(other) and clearly_differ(advice, other) { names.push("flips-above") }
  if before is some(other) and clearly_differ(advice, other) { names.push("flips-before") }
  names.sorted()
}

fn clearly_differ(one: Advice, other: Advice) -> Bool {
  one.best.choice != other.best.choice and not one.is_toss_up() and not other.is_toss_up()
}

test "every square has the color, the depth and the lines that its advice calls for" {
  set_time_limit(120s)
  whose = each(Turn.theirs, Turn.ours, Turn.line)
  tab = open_tab("/?game=0_9_{whose.name}")
  solution = solve(Setup {}, Scope { seconds: 30 })
  for margin in -6..=6 {
    for seconds in 1..=30 {
      here = Situation { margin, seconds, turn: whose }
      above = if margin < 6 {
        advise(solution, Situation { ..here, margin: margin + 1 })
      } else {
        none
      }

      before = if seconds > 1 {
        advise(solution, Situation { ..here, seconds: seconds - 1 })
      } else {
        none
      }

      drawn = tab.attribute(css("#square-{margin}-{seconds}"), "class") else ""
      expect drawn.split(' ').list().sorted().join(" ")
        == classes(advise(solution, here), above, before).join(" ")
    }
  }
}

test "the row that's put into words is the selected one, when we're behind too" {
  tab = open_tab("/?game=-1_20_theirs")

  // At 0:03 a foul leaves one second, which they use up by missing on purpose, so nothing wins.
  expect tab.texts(css(".stretches button"))
    == ["Defend 1–2 s", "Toss-up 3 s", "Foul 4–29 s", "Defend 30 s"]
}

test "a square names its best choice or a toss-up, even where the call is that nothing wins" {
  (seconds, description) =
    each((2, "Down 1, 0:02: Defend. We win 0%."), (3, "Down 1, 0:03: Toss-up. We win 0%."))

  tab = open_tab("/?game=-1_{seconds}_theirs")
  expect tab.texts(css(".verdict h2")) == ["Nothing wins"]
  expect tab.attribute(css(".square[aria-selected=true]"), "aria-label") == description
}

test "the square that the arrow keys reach is kept in view, even as the grid widens" {
  set_time_limit(120s)
  tab = open_tab("/?game=-3_20_theirs")
  tab.resize(1280, 300)
  tab.focus(css(".squares"))
  for (key, presses) in [("down", 9), ("up", 24)] {
    for _ in 0..presses {
      tab.press(key)
      square = tab.bounding_box(css(".square[aria-selected=true]"))
      expect square.y >= 0.0 and square.y + square.height <= 300.0
    }
  }

  expect tab.texts(css(".reading")) == ["Up 12", "0:20"]
}

test "the grid says which shot clock and fouls its squares have, unless they're full and none" {
  set_time_limit(120s)
  (game, said) = each(
    ("3_20_theirs_full_0_0", ""),
    ("3_20_line_8_0_0", ""),
    ("3_20_theirs_8_0_0", "In every square: 8 s on the shot clock · no fouls to give."),
    ("3_20_ours_40_0_2", "In every square: 24 s on the shot clock · they have 2 fouls to give."),
    ("3_20_ours_full_1_0", "In every square: a full shot clock · we have 1 foul to give."),
    ("3_20_line_8_1_0", "In every square: we have 1 foul to give."),
  )

  expect open_tab("/?game={game}").texts(css(".common")).join("") == said
}

test "every square has the scoreboard's shot clock and fouls, and picking one keeps them" {
  tab = open_tab("/?game=3_20_theirs_6_1_0")
  expect tab.attribute(css("#square--1-15"), "aria-label") == "Down 1, 0:15: Defend. We win 22.6%."
  expect tab.attribute(css("#square-1-6"), "aria-label") == "Up 1, 0:06: Foul. We win 62.8%."
  tab.click(css("#square-1-5"))
  tab.press_in(css(".squares"), "right")
  expect tab.texts(css(".reading, .minor-reading, .counts [aria-pressed=true]"))
    == ["Up 1", "0:06", "6 s", "1", "0"]
}

test "a rate's tenth counts in the squares" {
  tab = open_tab("/")
  tab.type("Their threes", "35")
  expect tab.attribute(css("#square-2-4"), "aria-label") == "Up 2, 0:04: Defend. We win 74.8%."
  tab.type("Their threes", "35.4")
  expect tab.attribute(css("#square-2-4"), "aria-label") == "Up 2, 0:04: Foul. We win 74.7%."
}
