test "each input names its own number" {
  setup = Setup {
    us: Team {
      two: 1,
      three: 2,
      free_throw: 3,
      rebound: 4,
      free_throw_rebound: 5,
      turnover: 6,
      late_foul: 7,
    },
    timing: Timing { shot: 8, foul: 9, rebound: 0, shot_clock: 30, reset: 17 },
    overtime: 11,
  }

  expect Rate.all.map(rate => Input.rate(:us, rate).value_in(setup)) == [1, 2, 3, 4, 5, 6, 7]
  expect Input.rate(:them, :two).value_in(setup) == 50
  expect Span.all.map(span => Input.span(span).value_in(setup)) == [8, 9, 0, 30, 17]
  expect Input.overtime.value_in(setup) == 11
}

test "a percentage can be set to a tenth, and seconds can't" {
  expect Input.overtime.set_in(Setup {}, 99.9) == Setup { overtime: 99.9 }
  expect Input.overtime.set_in(Setup {}, 100.1) is none
  expect Input.span(:foul).set_in(Setup {}, 2.5) is none
}
