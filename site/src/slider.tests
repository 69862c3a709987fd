import random
import test_tabs { BrowserTab, css, wait }
import ./input { all_inputs }
import ./page_helpers { open_on_touch_screen }

with test_tabs

// Puts a finger down at a share of the target's width, takes it through points that are measured
// from there, and lifts it. Returns how far the page scrolled.
fn swipe(tab: BrowserTab, target: Str, share: F64, path: [(F64, F64)]) -> F64 {
  // The finger needs room above and below.
  tab.hover(target)
  tab.scroll_by(target, 0.0, tab.bounding_box(target).y - 370.0)
  box = tab.bounding_box(target)
  (x, y) = (box.width * share, box.height / 2.0)
  tab.finger_down(target, x, y)
  top = tab.bounding_box(target).y
  for (right, down) in path { tab.finger_move(target, x + right, y + down) }
  tab.finger_up()
  wait(250ms)
  (tab.bounding_box(target).y - top).abs()
}

const threes = "Their threes, slider"
const call = ".verdict .eyebrow, .verdict h2"

// Where the thumb is at 35.
const thumb = 0.38

test "a swipe from a rate's slider scrolls the page, and leaves the rate and its tenth" {
  set_time_limit(120s)
  tab = open_on_touch_screen("/?game=2_4_theirs")
  tab.type("Their threes", "35.4")
  for share in [0.05, thumb] {
    for end in [(0.0, -80.0), (0.0, 80.0), (5.0, -80.0)] {
      expect swipe(tab, threes, share, [end]) > 0.0
      expect tab.value("Their threes") == "35.4" and tab.value(threes) == "35"
      expect tab.address().contains("_50_35.4_76_")
      expect tab.texts(css(call)) == ["The call · we win 74.7%", "Foul"]
    }
  }
}

test "swipes from the scoreboard's sliders leave the game, and the walk down the tree" {
  set_time_limit(120s)
  tab = open_on_touch_screen("/?game=2_4_theirs")
  tab.click(css(".level-1 > li > .node .title", text: "We foul"))
  for slider in ["Margin", "Clock", "Shot clock left"] {
    expect swipe(tab, slider, 0.3, [(0.0, -40.0)]) > 0.0
    expect tab.texts(css(".reading, .minor-reading")) == ["Up 2", "0:04", "Full"]
    expect tab.texts(css("#play-by-play button")) == ["Start", "We foul"]
  }
}

test "a finger moves a slider by dragging it sideways, or by tapping it" {
  set_time_limit(120s)
  tab = open_on_touch_screen("/?game=2_4_theirs")
  tab.type("Their threes", "35.4")
  box = tab.bounding_box(threes)
  tab.finger_down(threes, box.width * thumb, box.height / 2.0)

  // The rate follows the finger, and doesn't wait for it to lift.
  tab.finger_move(threes, box.width, box.height / 2.0 + 4.0)
  expect tab.value("Their threes") == "100"
  tab.finger_move(threes, 0.0, box.height / 2.0)
  tab.finger_up()
  expect tab.value("Their threes") == "0"
  _ = swipe(tab, threes, 0.5, [])
  expect tab.value("Their threes") == "50"
  expect swipe(tab, "Margin", 0.58, [(-50.0, 0.0)]) == 0.0
  expect tab.texts(css(".reading")) == ["Down 12", "0:04"]
}

test "no swipe that scrolls changes anything, wherever it starts and however it wanders" {
  set_time_limit(300s)
  tab = open_on_touch_screen("/?game=2_4_theirs&numbers={"35.4_".repeat(14)}5_2_1_24_35.4_14")
  tab.click(css(".level-1 > li > .node .title", text: "We foul"))
  wait(1s)

  // A slider that's added later has to join this list.
  sliders =
    all_inputs.map(input => "{input.label()}, slider") + ["Margin", "Clock", "Shot clock left"]
  expect tab.count(css("input[type=range]")) == sliders.size
  others: List<Text> = [
    "One point less",
    "Our fouls to give: 1",
    "Our ball",
    css("#square-0-10"),
    css(".stretches button:last-child"),
    "Reset",
    "Our twos",
    css(".level-1 > li:first-child > .node"),
    css("tbody tr:first-child td:last-child .result"),
  ]

  // This has the address, what each control holds, and all the text.
  before = tab.screen()
  var rng = random.new(1)
  for target in sliders + others {
    // A finger wobbles as it lands, and then goes up or down at a slant.
    wobble = (F64(rng.between(-9, 9)), F64(rng.between(-3, 3)))
    down = F64(rng.between(40, 90)) * if rng.chance(0.5) { 1.0 } else { -1.0 }
    end = (F64(rng.between(-14, 14)), down)
    scrolled = swipe(tab, target, 0.1 + 0.8 * rng.float(), [wobble, end])

    // At the top of the page, a swipe down has nowhere to go.
    expect scrolled > 0.0 or (down > 0.0 and tab.bounding_box(css("body")).y == 0.0)
    expect tab.screen() == before
  }
}
