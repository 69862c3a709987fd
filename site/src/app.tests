// The page as a whole. Each of its parts has its tests beside it.
import test_tabs { css, open_tab, wait }

with test_tabs

test "the page opens on the famous question" {
  tab = open_tab("/")
  expect tab.texts(css(".reading")) == ["Up 3", "0:20"]
  expect tab.texts(css(".verdict h2")) == ["Defend"]
  expect tab.texts(css(".verdict li b")) == ["87.9%", "86.7%"]
  tab.type("Shot clock reset", "24")
  expect tab.texts(css(".verdict li b")) == ["87.9%", "86.6%"]
  expect tab.is_visible("It beats “Foul” by 1.2 percentage points.")
}

test "nothing spills off the side of a phone, a tablet or a laptop" {
  set_time_limit(120s)
  game = each("-12_36_ours", "-12_36_theirs_12_2_1")
  tab = open_tab("/?game={game}")
  wait(1s)
  for width in [320, 390, 768, 860, 1100, 1440] {
    tab.resize(width, 800)
    expect not tab.overflows_horizontally(css("html"))
    expect not tab.overflows_horizontally(css(".level-1"))
    expect not tab.overflows_horizontally(css(".scoreboard"))
    expect tab.bounding_box(css("table")).width <= tab.bounding_box(css(".trials")).width
  }
}

test "on a phone, a square is spelled out, and a pick in the tree stays in view" {
  set_time_limit(120s)
  tab = open_tab("/")
  tab.resize(390, 700)
  expect tab.texts(css(".readout")) == ["Up 3, 0:20: Defend. We win 87.9%."]
  tab.click(css(".node .title", text: "Late foul, on a three"))
  wait(1s)
  expect 0.0 <= tab.bounding_box(css(".root")).y < 700.0
}

test "random use never breaks the page" {
  set_time_limit(300s)
  open_tab("/").run_random_steps(60)
}
