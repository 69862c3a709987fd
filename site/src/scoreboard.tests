import test_tabs { css, open_tab, wait }

with test_tabs

const call = ".verdict h2, .verdict li b"
const extras = ".minor-reading, .counts [aria-pressed=true]"

test "the dials step by one, and stop at their ends" {
  tab = open_tab("/")
  tab.click("One point less")
  tab.click("One second more")
  expect tab.texts(css(".reading")) == ["Up 2", "0:21"]
  tab.type("Clock", "1")
  tab.type("Margin", "12")
  expect tab.is_disabled("One second less") and tab.is_disabled("One point more")
  expect not tab.is_disabled("One second more") and not tab.is_disabled("One point less")
}

test "a short shot clock turns a foul into defending" {
  tab = open_tab("/?game=-2_22_theirs")
  expect tab.texts(css(extras)) == ["Full", "0", "0"] and tab.count(css(".toast")) == 0
  expect tab.texts(css(call)) == ["Foul", "0%", "8.6%"]
  tab.type("Shot clock left", "8")
  expect tab.texts(css(extras)) == ["8 s", "0", "0"]
  expect tab.texts(css(call)) == ["Defend", "12.0%", "8.6%"]
}

test "a leader can hold the ball just when the shot clock lasts as long as the game" {
  tab = open_tab("/?game=1_20_ours_20_0_0")
  expect tab.texts(css(call))[..2] == ["Expect a foul", "100%"]
  tab.click("One shot-clock second less")
  expect tab.texts(css(call))[..2] == ["Expect a foul", "90.8%"]
  expect tab.is_visible("The call · we win 82.8%")
}

test "the last seconds of the shot clock leave fewer choices" {
  tab = open_tab("/?game=0_20_ours_2_0_0")
  expect tab.texts(css(call)) == ["Quick two", "46.4%", "45.5%"]
  tab.click("Their ball")
  tab.click("One shot-clock second less")
  expect tab.texts(css(call)) == ["Defend", "57.4%"]
  expect tab.is_visible("There's no time left to foul.")
  expect tab.is_disabled("One shot-clock second less")
}

test "each team's fouls to give reach the call" {
  tab = open_tab("/?game=1_6_theirs")
  expect tab.texts(css(call))[..2] == ["Defend", "55.0%"]
  tab.click("Our fouls to give: 1")
  expect tab.texts(css(call)) == ["Foul", "59.1%", "62.8%"]
  tab.click("Our fouls to give: 2")
  expect tab.texts(css(call)) == ["Foul", "59.1%", "77.6%"]

  tab.visit("/?game=-1_5_ours")
  expect tab.texts(css(call))[..2] == ["Quick two", "45.0%"]
  tab.click("Their fouls to give: 1")
  expect tab.texts(css(extras)) == ["Full", "0", "1"]
  expect tab.texts(css(".verdict .eyebrow, .verdict h2"))
    == ["The call · we win 28.9%", "Expect a foul"]
}

test "the top of the shot clock's range is full, and stays full when its length changes" {
  set_time_limit(120s)
  tab = open_tab("/?game=-2_29_theirs_23_0_0")
  tab.resize(1280, 800)
  tab.type("Shot clock left", "24")
  expect tab.texts(css(".minor-reading")) == ["Full"]
  expect tab.is_disabled("One shot-clock second more")
  tab.type("Shot clock", "30")
  expect tab.texts(css(".minor-reading")) == ["Full"] and tab.value("Shot clock left") == "30"
  expect tab.texts(css(call)) == ["Foul", "0%", "9.9%"]

  // This needs a real browser, whose slider would refuse a value above its old top.
  expect not tab.overflows_horizontally(css(".scoreboard"))
}

test "any other reading counts as no more than the length, and isn't lost" {
  tab = open_tab("/?game=-2_29_theirs_20_0_0")
  tab.type("Shot clock", "18")
  expect tab.texts(css(".minor-reading")) == ["18 s"] and tab.is_visible("The call · we win 11.0%")
  tab.type("Shot clock", "30")
  expect tab.texts(css(".minor-reading")) == ["20 s"]
  tab.type("Shot clock", "18")
  tab.click("One shot-clock second more")
  expect tab.texts(css(".minor-reading")) == ["Full"]
}

test "at the line the shot clock is disabled and plays no part, but keeps its reading" {
  tab = open_tab("/?game=-2_30_line")
  if_full = tab.texts(css(call))
  tab.visit("/?game=-2_30_line_2_0_0")
  expect tab.texts(css(call)) == if_full
  for control in ["Shot clock left", "One shot-clock second less", "One shot-clock second more"] {
    expect tab.is_disabled(control)
  }

  tab.click("Our ball")
  expect tab.value("Shot clock left") == "2" and not tab.is_disabled("Shot clock left")
}

test "a classic question puts the shot clock back to full, and the fouls to none" {
  tab = open_tab("/?game=3_20_theirs_9_1_1")
  expect tab.count(css(".classics [aria-pressed=true]")) == 0
  tab.click("Foul up three?")
  expect tab.texts(css(extras)) == ["Full", "0", "0"]
}

test "the address carries the shot clock and the fouls" {
  tab = open_tab("/?game=-2_22_theirs")
  tab.type("Shot clock left", "8")
  tab.click("Our fouls to give: 1")
  wait(250ms)
  expect tab.address().contains("?game=-2_22_theirs_8_1_0&")
  tab.reload()
  expect tab.texts(css(extras)) == ["8 s", "1", "0"]
}

test "on a phone, the shot clock's and the fouls' controls are large enough for a finger" {
  set_time_limit(120s)
  tab = open_tab("/")
  for width in [320, 390] {
    tab.resize(width, 700)
    expect tab.bounding_box("Shot clock left").width >= 150.0
    for control in [
      "Our fouls to give: 0",
      "Their fouls to give: 2",
      "One shot-clock second less",
    ] {
      box = tab.bounding_box(control)
      expect box.width >= 32.0 and box.height >= 32.0
    }
  }
}
