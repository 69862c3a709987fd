import ./plain { Moment, Plain, Weighed }
import ./scope { Scope }
import ./setup { Setup }
import ./situation { Turn, max_margin }
import ./solver { solve }

fn is_close(chance: Chance, expected: F64, within: F64) -> Bool {
  (F64(chance) / 1e9 - expected).abs() < within
}

fn moment(setup: Setup, situation: Situation) -> Moment {
  full = setup.timing.shot_clock
  is_us = situation.turn != :theirs
  Moment {
    left: situation.seconds,
    shot_clock: min(situation.shot_clock else full, full),
    lead: if is_us { situation.margin } else { -situation.margin },
    is_us,
  }
}

// Our chance after each of our choices, by the plain model.
fn our_choices(edit plain: Plain, now: Moment, turn: Turn) -> List<Weighed> {
  match turn {
    :ours => plain.offenses(now)
    :line => plain.free_throws(1, now)
    :theirs => plain.early_defenses(now).map(it => Weighed { ..it, chance: 1.0 - it.chance })
  }
}

fn expect_same_advice(solution: Solution, edit plain: Plain, situation: Situation) {
  advice = advise(solution, situation)
  now = moment(solution.setup, situation)
  expected = our_choices(edit plain, now, situation.turn)

  // Rounding down at each step costs a few billionths in all, and a hurried shot under a millionth.
  // The buzzer can hurry one shot, and the shot clock a second if it starts with too little time.
  can_hurry = situation.turn != :line and now.shot_clock < min(solution.setup.timing.shot, now.left)
  rounding = if can_hurry { 2e-6 } else { 1e-6 }
  expect advice.options.map(it => it.choice) == expected.map(it => it.choice)
  for i, it in expected {
    expect is_close(advice.options[i].chance, it.chance, rounding)
  }

  ranked = expected.sorted_by(it => -it.chance)
  best = ranked[0]
  gap = best.chance - (ranked.get(1) else best).chance
  expect is_close(advice.best.chance, best.chance, rounding)
    and is_close(advice.edge(), gap, rounding)

  // Closer to a boundary than the rounding, the two models may differ. There the claims decide.
  if gap > rounding { expect advice.best.choice == best.choice }
  if (gap - 0.0005).abs() > rounding {
    expect advice.is_toss_up() == (ranked.size > 1 and gap < 0.0005)
  }

  announced = if situation.turn == :ours { plain.possession(now) } else { best.chance }

  expect is_close(advice.chance(), announced, rounding)
  foul_cost = best.chance - announced
  if (foul_cost - 0.0005).abs() > rounding { expect advice.expects_foul() == (foul_cost >= 0.0005) }
}

test "the chances, the gap and the call agree with the plain model, whatever the rates" (
  setup: Setup,
  asked: Situation,
) {
  set_time_limit(120s)
  solution = solve(setup, asked.scope())
  var plain = Plain(setup, safe_lead: 25)
  for margin in -max_margin..=max_margin {
    situation = Situation { ..asked, margin }
    expect_same_advice(solution, edit plain, situation)
  }
}

test "with the usual rates, every square agrees with the plain model" {
  set_time_limit(120s)
  turn = each(Turn.theirs, Turn.ours, Turn.line)
  solution = solve(Setup {}, Scope { seconds: 60 })
  var plain = Plain(Setup {})
  for seconds in 1..=60 {
    for margin in -max_margin..=max_margin {
      situation = Situation { margin, seconds, turn }
      expect_same_advice(solution, edit plain, situation)
    }
  }
}
