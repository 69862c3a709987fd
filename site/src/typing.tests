fn percentage(text: Str) -> Number? { read_typed(:overtime, text) }

test percentage {
  "35.4"  => 35.4
  "35,4"  => 35.4
  "35."   => 35
  "35,"   => 35
  "48.0"  => 48
  "007"   => 7
  "0.1"   => 0.1
  "100.0" => 100
}

test "anything else isn't a percentage" {
  for text in "35.45 35.40 .354 .4 . 100.1 101 4.7.5 4,7.5 4., 0035 +35 -0 -0.4 3.-4 3.x 3.é 1e1".split(
    ' '
  ) {
    expect percentage(text) is none
  }

  expect percentage("") is none and percentage("35 .4") is none
}

test "seconds are whole numbers" {
  expect read_typed(:span(:foul), "2") == Number(2)
  expect ["2.5", "2.0", "2.", "2,", "13"].all(text => read_typed(:span(:foul), text) is none)
}
