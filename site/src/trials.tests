import ./position { Fouls }
import ./scope { Scope }
import ./setup { Timing }

test "a trial that ends in a toss-up doesn't count as changing the call" {
  situation = Situation { margin: 6, seconds: 16, turn: :theirs }
  usual = advise(solve(Setup {}, Scope { seconds: 16 }), situation).best.choice
  others = try_all(Setup {}, situation)
    .flat_map(pair => [pair.lower, pair.higher].filter_map(trial => trial))
    .filter(trial => trial.advice.best.choice != usual)
  expect others.any(trial => trial.advice.is_toss_up())
  expect others.all(trial => trial.is_marked != trial.advice.is_toss_up())
}

test "a toss-up between two other choices does change the call" {
  situation = Situation { margin: -1, seconds: 58, turn: :ours }
  setup = Setup { timing: Timing { reset: 24 } }
  expect advise(solve(setup, Scope { seconds: 58 }), situation).best.choice == :run_clock
  pair = try_all(setup, situation).first_where(it => it.input == :span(:shot_clock))
  trial = pair?.lower else panic("the shot clock can be lower")

  // With 18 seconds on the shot clock, both quick shots beat running it down by 1.8 points.
  expect trial.value == 18 and trial.advice.is_toss_up()
  expect trial.advice.options.map(it => it.chance / 1_000_000) == [415, 433, 432]
  expect trial.is_marked
}

test "losing a choice that wins nothing doesn't change the call, if the rest win nothing too" {
  situation = Situation { margin: -12, seconds: 6, turn: :ours }
  expect advise(solve(Setup {}, Scope { seconds: 6 }), situation).best.choice == :run_clock
  pair = try_all(Setup {}, situation).first_where(it => it.input == :span(:shot))
  trial = pair?.higher else panic("a shot can take longer")
  expect trial.advice.options.map(it => it.choice) == [:shoot_two, :shoot_three]
  expect not trial.is_marked
}

test "the reset is tried six seconds either way" {
  pairs = try_all(Setup { timing: Timing { reset: 21 } }, Situation { seconds: 2 })
  pair = pairs.first_where(it => it.input == :span(:reset))
  expect pair?.lower?.value == 15 and pair?.higher?.value == 27
}

test "the shot clock's length is tried with the scoreboard's reading, or with a full one" {
  // The chances are in thousandths of a percent, with a shot clock of 18 s and then of 30 s.
  (shot_clock, lower, higher) = each((some(20), 11_041, 9_926), (none, 11_041, 9_901))
  situation = Situation { margin: -2, seconds: 29, turn: :theirs, shot_clock }
  usual = advise(solve(Setup {}, situation.scope()), situation)
  pair = try_both(Setup {}, situation, usual, :span(:shot_clock))
  chances = [pair.lower, pair.higher].filter_map(trial => trial?.advice.chance())
  expect chances.map(chance => (chance + 5000) / 10_000) == [lower, higher]
}

test "the table is the same when the page works it out itself, from the whole minute's advice" {
  situation = Situation { margin: -1, seconds: 4, shot_clock: 3, fouls: Fouls { them: 1 } }
  usual = advise(solve(Setup {}, Scope { ..situation.scope(), seconds: 60 }), situation)
  expect (await try_all_with_pauses(Setup {}, situation, usual)) == try_all(Setup {}, situation)
}
