import test_tabs { BrowserTab, css, open_tab, wait }

with test_tabs

const bad_game = "The link's score and clock couldn't be read, so this is an example."
const bad_rates = "The link's rates couldn't be read, so these are the usual ones."

fn link_with(their_free_throws: Str, fouling: Str = "2") -> Text {
  "/?game=1_13_theirs_full_0_0"
    + "&numbers=50_33_76_28_14_10_4_50_33_{their_free_throws}_28_14_10_4_5_{fouling}_1_24_50_14"
}

// The address, and "Copy link".

test "a reload keeps what was entered" {
  tab = open_tab("/")
  tab.click("Miss it on purpose?")
  tab.type("Their threes", "41")
  wait(250ms)
  tab.reload()
  expect tab.texts(css(".reading, .turns [aria-pressed=true]"))
    == ["Down 2", "0:03", "Our last free throw"]
  expect tab.value("Their threes") == "41" and tab.value("Our threes") == "33"
  expect tab.count(css(".toast")) == 0
}

test "a reload keeps every tenth" {
  tab = open_tab("/")
  tab.type("Our late fouls", "0,1")
  tab.type("We win overtime", "99.9")
  wait(250ms)
  tab.reload()
  expect tab.value("Our late fouls") == "0.1" and tab.value("We win overtime") == "99.9"
  expect tab.count(css(".toast")) == 0
}

test "the address waits for a fifth of a second after the last change" {
  tab = open_tab("/")
  wait(250ms)
  for _ in 0..3 {
    tab.click("One second more")
    wait(150ms)
    expect tab.address().starts_with("/?game=3_20_")
  }

  wait(100ms)
  expect tab.address().starts_with("/?game=3_23_")
}

test "updating the address leaves a half-typed field alone" {
  tab = open_tab("/")
  tab.type("Their threes", "4")
  wait(250ms)
  expect tab.is_focused("Their threes") and tab.address().contains("_50_4_76_")
}

test "a link that's copied straight after a change has that change" {
  tab = open_tab("/")
  tab.type("Margin", "-1")
  tab.type("Shot clock", "30")
  tab.click("Copy link")
  expected =
    "?game=-1_20_theirs_full_0_0&numbers=50_33_76_28_14_10_4_50_33_76_28_14_10_4_5_2_1_30_50_14"
  expect (tab.copied() else "").ends_with("/{expected}")
  expect open_tab("/{expected}", browser: "friend").value("Shot clock") == "30"
}

// Links that can be read.

test "a link that's edited by hand is taken, with no warning" {
  tab = open_tab("/?game=3_20_theirs&numbers=50_33_76_28_14_10_4_50_33_76_28_14_10_4_5_2_1_24_5")
  expect tab.value("We win overtime") == "5" and tab.count(css(".toast")) == 0
}

test "a link with no game has the starting one, and no warning" {
  given = "numbers=50_33_76_28_14_10_4_50_40_76_28_14_10_4_5_2_1_24_50_14"
  tab = open_tab("/?{given}")
  expect tab.texts(css(".reading, .turns [aria-pressed=true]")) == ["Up 3", "0:20", "Their ball"]
  expect tab.texts(css(".verdict h2, .verdict li b, .toast")) == ["Defend", "85.5%", "85.4%"]
  wait(250ms)
  expect tab.address() == "/?game=3_20_theirs_full_0_0&{given}"
}

test "a link with nineteen numbers has a reset as long as its shot clock, and no warning" {
  older = "/?game=0_30_ours&numbers=50_33_76_28_14_10_4_50_33_76_28_14_10_4_5_2_1_24_50"
  tab = open_tab(older)
  expect tab.value("Shot clock reset") == "24" and tab.count(css(".toast, .alert")) == 0
  expect tab.texts(css(".verdict .eyebrow, .verdict h2"))
    == ["The call · we win 56.5%", "Quick two"]
  tab.visit("{older}_14")
  expect tab.value("Shot clock reset") == "14" and tab.count(css(".toast, .alert")) == 0
  expect tab.texts(css(".verdict .eyebrow, .verdict h2"))
    == ["The call · we win 56.2%", "Run down the clock"]
}

test "a link brings a rate's tenth, and so do Undo and a copy of the link" {
  tab = open_tab(link_with("74.4"))
  expect tab.texts(css(".verdict h2, .verdict li b, .toast")) == ["Defend", "55.0%", "54.9%"]
  tab.click("Reset")
  expect tab.value("Their free throws") == "76"
  tab.click("Undo")
  expect tab.value("Their free throws") == "74.4"
  tab.click("Copy link")
  expect (tab.copied() else "").ends_with(link_with("74.4"))
}

test "a link's whole rate comes to be written with no decimal" {
  tab = open_tab(link_with("74.0"))
  expect tab.texts(css(".verdict .eyebrow, .verdict h2, .toast"))
    == ["The call · we win 55.1%", "Foul"]
  wait(250ms)
  expect tab.address().ends_with(link_with("74"))
}

// The warnings of a damaged link.

test "a damaged link is pointed out, and its good half is used" {
  tab = open_tab("/?game=-4_9_ours&numbers=50_33")
  expect tab.texts(css(".reading")) == ["Down 4", "0:09"]
  expect tab.is_visible(bad_rates)
  tab.visit("/?game=99_9_ours")
  expect tab.is_visible(bad_game)
}

test "a link's game is taken with all six parts in range, or else pointed out" {
  tab = open_tab("/?game=-3_45_ours_9_2_1")
  expect tab.texts(css(".verdict .eyebrow, .verdict h2, .toast"))
    == ["The call · we win 18.3%", "Quick three"]
  for game in ["0_30_ours_8", "0_30_ours_0_0_0", "0_30_ours_full_3_0"] {
    tab.visit("/?game={game}")
    expect tab.is_visible(bad_game)
  }
}

test "any other decimal in a link is pointed out" {
  (rate, fouling) = each(("74.45", "2"), ("74.", "2"), ("74,4", "2"), ("74.4", "2.0"))
  tab = open_tab(link_with(rate, fouling: fouling))
  expect tab.is_visible(bad_rates)
  expect tab.value("Their free throws") == "76"
}

test "the warning of a damaged link waits to be read, even in a tab that's out of sight" {
  tab = open_tab("/?game=99_9_ours&numbers=50_33")
  tab.hide()
  wait(10m)
  tab.show()
  expect tab.is_visible(bad_game)
  expect tab.is_visible(bad_rates)
}

// How long a damaged address stays.

test "a link with a bad rate keeps its address and warns again, until that's dismissed" {
  tab = open_tab(link_with("74.45"))
  wait(2s)
  expect tab.address() == link_with("74.45")
  tab.reload()
  expect tab.is_visible(bad_rates)
  tab.click("Dismiss")
  wait(250ms)
  expect tab.address() == link_with("76")
  tab.reload()
  expect tab.count(css(".toast")) == 0
}

test "a link with a bad game keeps its address and warns again, and a good one fills out" {
  tab = open_tab("/?game=13_20_ours")
  wait(2s)
  expect tab.address() == "/?game=13_20_ours"
  tab.reload()
  expect tab.is_visible(bad_game)
  tab.visit("/?game=2_4_theirs")
  wait(250ms)
  expect tab.count(css(".toast")) == 0
  expect tab.address()
    == "/?game=2_4_theirs_full_0_0&numbers=50_33_76_28_14_10_4_50_33_76_28_14_10_4_5_2_1_24_50_14"
}

test "entering a number lets a damaged link's address catch up" {
  tab = open_tab(link_with("74.45"))
  tab.type("Their free throws", "74.4")
  wait(250ms)
  expect tab.address() == link_with("74.4")
  expect tab.texts(css(".verdict li.choice-foul b")) == ["54.9%"]
}

test "a damaged address waits for the game's warning, if the one about the rates goes first" {
  damaged = "/?game=13_20_ours&numbers=50_33"
  tab = open_tab(damaged)
  tab.click(css(".toast:first-child [aria-label=Dismiss]"))
  wait(1s)
  expect tab.is_visible(bad_game) and not tab.is_visible(bad_rates)
  expect tab.address() == damaged
  tab.click("Dismiss")
  wait(250ms)
  expect tab.address()
    == "/?game=3_20_theirs_full_0_0&numbers=50_33_76_28_14_10_4_50_33_76_28_14_10_4_5_2_1_24_50_14"
}

// What someone may do after opening a damaged link.
table Act        | is_change: Bool {
  wait_long      | false
  look_away      | false
  walk_tree      | false
  widen_grid     | false
  copy_link      | false
  type_nonsense  | false
  pick_same_ball | false
  dismiss_one    | false
  change_clock   | true
  change_rate    | true
  change_back    | true
}

fn act(tab: BrowserTab, what: Act) {
  match what {
    :wait_long => wait(10m)
    :look_away => {
      tab.hide()
      wait(1s)
      tab.show()
    }
    :walk_tree => tab.click(css(".level-1 > li:first-child > .node"))
    :widen_grid => tab.click("Whole minute")
    :copy_link => tab.click("Copy link")
    :type_nonsense => tab.type("Our twos", "x")
    :pick_same_ball => tab.click(css(".turns [aria-pressed=true]"))
    :dismiss_one => tab.click(css(".toast[data-kind=error]:last-child [aria-label=Dismiss]"))
    :change_clock => tab.click("One second more")
    :change_rate => tab.type("Our twos, slider", "51")
    :change_back => {
      tab.click("One second more")
      tab.click("One second less")
    }
  }
}

test "a damaged address stays just until something is changed or its last warning is dismissed" {
  set_time_limit(300s)
  (damaged, count) = each(
    ("/?game=13_20_ours&from=coach#notes", 1),
    ("/?numbers=50%2033&game=2_4_theirs", 1),
    ("/?game=&numbers=", 2),
  )

  tab = open_tab(damaged)
  for what in Act.all {
    tab.visit("/")
    tab.visit(damaged)
    act(tab, what)
    wait(250ms)
    left = if what == :dismiss_one { count - 1 } else { count }
    expect tab.count(css(".toast[data-kind=error]")) == left
    expect (tab.address() == damaged) == (left > 0 and not what.is_change)

    // Whatever other notices there are, the address ends up with what the page shows.
    tab.click("Copy link")
    for _ in 0..left { act(tab, :dismiss_one) }
    wait(250ms)
    expect (tab.copied() else "").ends_with(tab.address())
  }
}
