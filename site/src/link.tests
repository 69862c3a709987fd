import ./setup { Team, Timing }

fn with_their_free_throws(part: Str) -> Text {
  "50_33_76_28_14_10_4_50_33_{part}_28_14_10_4_5_2_1_24_50_14"
}

// The whole link.

test "a link reads back as it was written" (situation: Situation, setup: Setup) {
  expect read_situation(write_situation(situation)) == situation
  expect read_setup(write_setup(setup)) == setup
}

test "a part that's missing or damaged has its starting values, and only damage is reported" {
  start = Contents { situation: Situation {}, setup: Setup {}, damaged: [] }
  expect read_query(none, none) == start
  expect read_query("", "") == Contents { ..start, damaged: [:game, :numbers] }
  expect read_query("-4_9_theirs", "50_33")
    == Contents { ..start, situation: Situation { margin: -4, seconds: 9 }, damaged: [:numbers] }
  expect read_query("13_20_ours", with_their_free_throws("74"))
    == Contents { ..start, setup: Setup { them: Team { free_throw: 74 } }, damaged: [:game] }
}

// Its game.

test "each part of a game keeps its place in a link" {
  game = Situation { margin: -2, seconds: 22, turn: :theirs }
  expect write_situation(game) == "-2_22_theirs_full_0_0"
  expect read_situation("-2_22_theirs") == game
  expect read_situation("-2_22_theirs_60_1_2")
    == Situation { ..game, shot_clock: 60, fouls: Fouls { us: 1, them: 2 } }
}

expect ["", "3_20", "13_20_ours", "3_0_ours", "3_2.5_ours", "3_20_mine"].all(
  it => read_situation(it) is none
)

expect ["8", "8_0", "8_0_0_0", "0_0_0", "61_0_0", "Full_0_0", "_0_0", "full_3_0", "full_0_-1"].all(
  ending => read_situation("0_30_ours_{ending}") is none
)

// Its numbers.

expect write_setup(Setup {}) == "50_33_76_28_14_10_4_50_33_76_28_14_10_4_5_2_1_24_50_14"

// The round trip would still hold if the order changed, but links that have been sent would not.
test "each number keeps its place in a link" {
  us = Team {
    two: 1,
    three: 2,
    free_throw: 3,
    rebound: 4,
    free_throw_rebound: 5,
    turnover: 6,
    late_foul: 7,
  }

  them = Team {
    two: 21,
    three: 22,
    free_throw: 23,
    rebound: 24,
    free_throw_rebound: 25,
    turnover: 26,
    late_foul: 27,
  }

  timing = Timing { shot: 8, foul: 9, rebound: 0, shot_clock: 30, reset: 17 }
  expect read_setup("1_2_3_4_5_6_7_21_22_23_24_25_26_27_8_9_0_30_11_17")
    == Setup { us, them, timing, overtime: 11 }
  expect read_setup("1_2_3_4_5_6_7_21_22_23_24_25_26_27_8_9_0_30_11")
    == Setup { us, them, timing: Timing { ..timing, reset: 30 }, overtime: 11 }
}

expect read_setup("50_33") is none
expect read_setup("50_33_76_28_14_10_4_50_33_76_28_14_10_4_0_2_1_24_50") is none

expect ["", "_50_13", "_50_61", "_50_", "_50_14_14"].all(
  ending => read_setup("50_33_76_28_14_10_4_50_33_76_28_14_10_4_5_2_1_24{ending}") is none
)

test "a percentage in a link may have a point and one digit" {
  (part, written) = each(("74.4", "74.4"), ("74.0", "74"), ("0.1", "0.1"), ("100.0", "100"))
  setup = read_setup(with_their_free_throws(part)) else panic("the link is refused")
  expect setup.them.free_throw == Number.read(part)
  expect write_setup(setup) == with_their_free_throws(written)
}

test "any other decimal in a link is refused" {
  for part in "74.45 74.40 74. 74,4 .4 . 7.4.4 100.1 -0.4 +7.4 7.-4 7.x 7.é 7.4e1".split(' ') {
    expect read_setup(with_their_free_throws(part)) is none
  }
}

test "a number whose tenths wouldn't fit in an Int is refused" {
  part = each("922337203685477581", "922337203685477581.0")
  expect read_setup(with_their_free_throws(part)) is none
}

expect ["5_2.0_1_24_50_14", "5.5_2_1_24_50_14", "5_2_1_24_50_14.0"].all(
  ending => read_setup("50_33_76_28_14_10_4_50_33_76_28_14_10_4_{ending}") is none
)
