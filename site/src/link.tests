fn with_their_free_throws(part: Str) -> Text {
  "50_33_76_28_14_10_4_50_33_{part}_28_14_10_4_5_2_1_24_50_14"
}

test "a percentage in a link may have a point and one digit" {
  (part, written) = each(("74.4", "74.4"), ("74.0", "74"), ("0.1", "0.1"), ("100.0", "100"))
  setup = read_setup(with_their_free_throws(part)) else panic("the link is refused")
  expect setup.them.free_throw == Number.read(part)
  expect write_setup(setup) == with_their_free_throws(written)
}

test "any other decimal in a link is refused" {
  for part in "74.45 74.40 74. 74,4 .4 . 7.4.4 100.1 -0.4 +7.4 7.-4 7.x 7.é 7.4e1".split(' ') {
    expect read_setup(with_their_free_throws(part)) is none
  }
}

test "a number whose tenths wouldn't fit in an Int is refused" {
  part = each("922337203685477581", "922337203685477581.0")
  expect read_setup(with_their_free_throws(part)) is none
}

expect ["5_2.0_1_24_50_14", "5.5_2_1_24_50_14", "5_2_1_24_50_14.0"].all(
  ending => read_setup("50_33_76_28_14_10_4_50_33_76_28_14_10_4_{ending}") is none
)

test "a part that's missing or damaged has its starting values, and only damage is reported" {
  start = Contents { situation: Situation {}, setup: Setup {}, damaged: [] }
  expect read_query(none, none) == start
  expect read_query("", "") == Contents { ..start, damaged: [:game, :numbers] }
  expect read_query("-4_9_theirs", "50_33")
    == Contents { ..start, situation: Situation { margin: -4, seconds: 9 }, damaged: [:numbers] }
  expect read_query("13_20_ours", with_their_free_throws("74"))
    == Contents { ..start, setup: Setup { them: Team { free_throw: 74 } }, damaged: [:game] }
}
