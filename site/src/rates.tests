import random
import test_tabs { BrowserTab, css, open_tab, wait }
import ./input { all_inputs }
import ./page_helpers { open_on_touch_screen }

with test_tabs

const not_a_percentage = "Enter a number from 0 to 100, with one decimal at most."

test "each number that's entered reaches the chances" {
  tab = open_tab("/")
  tab.type("Clock", "3")
  tab.type("Getting a shot", "3")
  tab.type("Their threes", "40")
  tab.type("Their turnovers, slider", "25")
  tab.type("We win overtime", "60")
  tab.type("Our threes", "0")
  tab.type("Our twos", "0")
  tab.type("Their free throws", "100")
  tab.type("Our late fouls", "10")

  // Defending, we lose 75% × 40% × 40% of games. Fouling, it's 10% × 100% × 40%.
  expect tab.texts(css(".verdict li b")) == ["88.0%", "96.0%"]
  expect tab.value("Their turnovers") == "25" and tab.value("Their threes, slider") == "40"
}

test "text that isn't a number in range is explained, and changes nothing" {
  set_time_limit(120s)
  for text in ["", "abc", "33.55", "-1", "101", "99999999999999999999"] {
    tab = open_tab("/")
    tab.type("Their threes", text)
    expect tab.texts(css(".field small")) == [not_a_percentage]
    expect tab.texts(css(".verdict li b")) == ["87.9%", "86.7%"]
    tab.focus("Our threes")
    expect tab.value("Their threes") == "33" and tab.count(css(".field small")) == 0
  }
}

test "the digits on the way to a refused number aren't kept" {
  tab = open_tab("/")
  for text in ["1", "15", "150"] { tab.type("Their threes", text) }
  expect tab.value("Their threes, slider") == "33"
}

test "a number can be typed even if its first digit is out of range" {
  tab = open_tab("/")
  tab.type("Shot clock", "3")
  expect tab.value("Shot clock") == "3"
  tab.press_in("Shot clock", "0")
  expect tab.value("Shot clock, slider") == "30"
}

test "a foul that's slower than a shot is pointed out" {
  tab = open_tab("/")
  tab.type("Fouling", "5")
  expect tab.count(css(".alert")) == 0
  tab.type("Fouling", "6")
  expect tab.texts(css(".alert")) == ["A foul has to beat the shot, so it's counted as 5 s."]
}

test "the shot clock reset starts at 14, and counts as no more than the shot clock's length" {
  tab = open_tab("/?game=0_30_ours")
  expect tab.value("Shot clock reset") == "14" and tab.is_visible("The call · we win 56.2%")
  tab.type("Shot clock reset", "24")
  expect tab.is_visible("The call · we win 56.5%") and tab.count(css(".alert")) == 0
  tab.type("Shot clock reset", "60")
  expect tab.is_visible("The call · we win 56.5%")
  expect tab.texts(css(".alert"))
    == ["A reset can't be more than a full shot clock, so it's counted as 24 s."]
  tab.type("Shot clock reset", "13")
  expect tab.texts(css(".field small")) == ["Enter a whole number from 14 to 60."]
}

test "a reset can be undone" {
  tab = open_tab("/")
  expect tab.is_disabled("Reset")
  tab.type("Our twos", "61")
  tab.click("Reset")
  expect tab.value("Our twos") == "50"
  tab.click("Undo")
  expect tab.value("Our twos") == "61"
}

test "a reset can be undone for ten seconds" {
  tab = open_tab("/")
  tab.type("Their threes", "35.4")
  tab.click("Reset")
  wait(8s)
  expect tab.is_visible("Undo")
  wait(3s)
  expect not tab.is_visible("Undo") and tab.value("Their threes") == "33"
}

test "undoing a reset keeps a number that was entered since" {
  tab = open_tab("/")
  tab.type("Their threes", "40")
  tab.click("Reset")
  tab.type("Our twos", "61")
  tab.click("Undo")
  expect tab.value("Their threes") == "40" and tab.value("Our twos") == "61"
}

test "a field that's half typed gives way when a finger moves its slider" {
  set_time_limit(120s)
  tab = open_on_touch_screen("/", width: 1280, height: 800)
  tab.type("Their threes", "x")
  tab.tap("Their threes, slider")
  expect tab.value("Their threes") == tab.value("Their threes, slider")
  expect tab.count(css(".field small")) == 0
}

test "a slip after Enter doesn't lose the number that was entered" {
  tab = open_tab("/")
  tab.type("Their threes", "40")
  tab.press("enter")
  tab.press("x")
  tab.focus("Our threes")
  expect tab.value("Their threes") == "40"
}

// What's typed over a field is a number or a slip, and the edit ends in one of two ways.
table Edit       | has_slip: Bool | ends_with_enter: Bool {
  number_left    | false          | false
  number_entered | false          | true
  slip_left      | true           | false
  slip_entered   | true           | true
}

test "a field keeps the last number that was entered, whichever edit follows which" {
  set_time_limit(120s)
  tab = open_tab("/")
  var entered = 33
  for i, it in Edit.all.flat_map(first => Edit.all.flat_map(second => [first, second])) {
    tab.type("Their threes", if it.has_slip { "{i}x" } else { "{i}" })
    if it.ends_with_enter { tab.press("enter") } else { tab.focus("Our threes") }
    if not it.has_slip { entered = i }
    expect tab.value("Their threes, slider") == "{entered}"
    expect tab.count(css(".field small")) == if it == :slip_entered { 1 } else { 0 }
  }
}

test "a percentage is written with a point once its edit ends, or with no decimal if it's whole" {
  tab = open_tab("/")
  for (text, shown) in [("47,5", "47.5"), ("48.0", "48"), (" 47.5 ", "47.5"), ("48.", "48")] {
    tab.type("Our twos", text)
    expect tab.value("Our twos") == text and tab.count(css(".field small")) == 0
    tab.focus("Our threes")
    expect tab.value("Our twos") == shown
  }
}

test "there's no complaint on the way to typing a tenth, which can flip the call" {
  tab = open_tab("/?game=2_4_theirs")
  tab.type("Their threes", "3")
  for (key, call) in [("5", "Defend"), (".", "Defend"), ("4", "Foul")] {
    tab.press(key)
    expect tab.count(css(".field small")) == 0 and tab.texts(css(".verdict h2")) == [call]
  }

  expect tab.value("Their threes") == "35.4" and tab.is_visible("The call · we win 74.7%")
  expect tab.texts(css(".verdict li b")) == ["74.5%", "74.7%"]
}

test "a bad decimal is explained, and puts back the rate with its tenth" {
  set_time_limit(120s)
  tab = open_tab("/")
  tab.type("Our twos", "47,5")
  tab.press("enter")
  for text in ["47.55", ".475", "100.1", "4.7.5"] {
    for typed in 1..=text.size { tab.type("Our twos", text[..typed]) }
    expect tab.texts(css(".field small")) == [not_a_percentage]
    tab.focus("Our threes")
    expect tab.value("Our twos") == "47.5"
  }
}

test "each percentage takes a tenth and has a keypad with a point, and no time does" {
  set_time_limit(120s)
  tab = open_tab("/")
  for input in all_inputs {
    tab.type(input.label(), "2.5")
    keypad = tab.attribute(input.label(), "inputmode")
    complaints = tab.texts(css(".field small"))
    if input is :span(span) {
      expect keypad == "numeric"
      expect complaints == ["Enter a whole number from {span.low} to {span.high}."]
    } else {
      expect keypad == "decimal" and complaints.is_empty()
    }
  }

  wait(250ms)
  expect tab.address().ends_with("numbers={"2.5_".repeat(14)}5_2_1_24_2.5_14")
}

test "a slider moves by whole points, and leaves its rate alone until it's moved" {
  set_time_limit(120s)
  tab = open_tab("/")
  tab.type("Their threes", "35.6")
  tab.focus("Their threes, slider")
  tab.press("tab")
  expect tab.value("Their threes") == "35.6" and tab.value("Their threes, slider") == "36"
  expect tab.attribute("Their threes, slider", "aria-valuetext") == "35.6"
  tab.press_in("Their threes, slider", "right")
  expect tab.value("Their threes") == "37"
}

test "the widest percentages fit in their field on a phone" {
  set_time_limit(120s)
  tab = open_on_touch_screen("/", width: 320, height: 700)
  for text in ["99.9", "100"] {
    tab.type("Their threes", text)
    expect not tab.overflows_horizontally("Their threes")
  }
}

// On the way to another tab or window, a browser sends a blur to the field and leaves the focus in
// it. `hide` doesn't send that.
fn look_away(tab: BrowserTab, field: Str) {
  tab.fire_event(field, "blur")
  tab.hide()
  wait(1s)
  tab.show()
}

test "a look at another tab doesn't drop a point, and moving to another field still does" {
  call = css(".verdict .eyebrow, .verdict h2")
  tab = open_tab("/?game=3_10_theirs")
  tab.type("Our turnovers", "9.")
  look_away(tab, "Our turnovers")
  tab.press("5")
  expect tab.value("Our turnovers") == "9.5"
  expect tab.texts(call) == ["The call · we win 91.5%", "Defend"]

  tab.type("Our turnovers", "9.")
  look_away(tab, "Our turnovers")
  tab.focus("Our threes")
  expect tab.value("Our turnovers") == "9"
  expect tab.texts(call) == ["The call · we win 91.6%", "Defend"]
}

test "any keys give the same text and number, with a look at another tab after each or without" {
  set_time_limit(300s)
  keys: List<Text> = ["0", "1", "5", "9", ".", ",", "x", "space", "backspace", "left", "enter"]
  steady = open_tab("/")
  glancing = open_tab("/", browser: "other")
  var rng = random.new(1)
  for field in ["Our turnovers", "We win overtime", "Shot clock"] {
    for _ in 0..2 {
      for tab in [steady, glancing] { tab.type(field, "2") }
      for key in rng.sample(keys, 4) {
        for tab in [steady, glancing] { tab.press_in(field, key) }
        look_away(glancing, field)
        expect shown_in(glancing, field) == shown_in(steady, field)
      }
    }
  }
}

// A field's text, any complaint about it, and the number that it counts as.
fn shown_in(tab: BrowserTab, field: Str) -> (Text, List<Text>, Text?) {
  number = tab.attribute("{field}, slider", "aria-valuetext")
  (tab.value(field), tab.texts(css(".field small")), number)
}
