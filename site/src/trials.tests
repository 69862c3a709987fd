test "a trial that ends in a toss-up doesn't count as changing the call" {
  situation = Situation { margin: 6, seconds: 16, turn: :theirs }
  usual = advise(solve(Setup {}, 16), situation).best.choice
  others = try_all(Setup {}, situation)
    .flat_map(pair => [pair.lower, pair.higher].filter_map(trial => trial))
    .filter(trial => trial.advice.best.choice != usual)
  expect others.any(trial => trial.advice.is_toss_up())
  expect others.all(trial => trial.changes_call != trial.advice.is_toss_up())
}
