import ./plain { Plain, Weighed }
import ./setup { Setup }
import ./situation { Turn, max_margin }
import ./solver { solve }

// Rounding down at each step costs a few billionths in all, and a hurried shot under a millionth.
const rounding = 1e-6

fn is_close(chance: Chance, expected: F64) -> Bool {
  (F64(chance) / 1e9 - expected).abs() < rounding
}

// Our chance after each of our choices, by the plain model.
fn our_choices(edit plain: Plain, situation: Situation) -> List<Weighed> {
  (left, lead) = (situation.seconds, situation.margin)
  match situation.turn {
    :ours => plain.offenses(left, lead, true)
    :line => plain.free_throws(1, left, lead, true)
    :theirs =>
      plain.early_defenses(left, -lead, false).map(it => Weighed { ..it, chance: 1.0 - it.chance })
  }
}

fn expect_same_advice(advice: Advice, edit plain: Plain, situation: Situation) {
  expected = our_choices(edit plain, situation)
  expect advice.options.map(it => it.choice) == expected.map(it => it.choice)
  for i, it in expected { expect is_close(advice.options[i].chance, it.chance) }

  ranked = expected.sorted_by(it => -it.chance)
  best = ranked[0]
  gap = best.chance - (ranked.get(1) else best).chance
  expect is_close(advice.best.chance, best.chance) and is_close(advice.edge(), gap)

  // Closer to a boundary than the rounding, the two models may differ. There the claims decide.
  if gap > rounding { expect advice.best.choice == best.choice }
  if (gap - 0.0005).abs() > rounding {
    expect advice.is_toss_up() == (ranked.size > 1 and gap < 0.0005)
  }

  announced = if situation.turn == :ours {
    plain.possession(situation.seconds, situation.margin, true)
  } else {
    best.chance
  }

  expect is_close(advice.chance(), announced)
  foul_cost = best.chance - announced
  if (foul_cost - 0.0005).abs() > rounding { expect advice.expects_foul() == (foul_cost >= 0.0005) }
}

test "the chances, the gap and the call agree with the plain model, whatever the rates" (
  setup: Setup,
  asked: Situation,
) {
  set_time_limit(120s)
  solution = solve(setup, asked.seconds)
  var plain = Plain(setup, safe_lead: 25)
  for margin in -max_margin..=max_margin {
    situation = Situation { ..asked, margin }
    expect_same_advice(advise(solution, situation), edit plain, situation)
  }
}

test "with the usual rates, every square agrees with the plain model" {
  set_time_limit(120s)
  turn = each(Turn.theirs, Turn.ours, Turn.line)
  solution = solve(Setup {}, 60)
  var plain = Plain(Setup {})
  for seconds in 1..=60 {
    for margin in -max_margin..=max_margin {
      situation = Situation { margin, seconds, turn }
      expect_same_advice(advise(solution, situation), edit plain, situation)
    }
  }
}
