import ./helpers { is_close, rounding_allowance }
import ./link { read_situation }
import ./plain { Moment, Plain, Weighed }
import ./scope { Scope }
import ./setup { Setup, Team }
import ./situation { Turn, max_margin }
import ./solver { solve }
import ./words

fn moment(setup: Setup, situation: Situation) -> Moment {
  full = setup.timing.shot_clock
  is_us = situation.turn != :theirs
  Moment {
    left: situation.seconds,
    shot_clock: min(situation.shot_clock else full, full),
    lead: if is_us { situation.margin } else { -situation.margin },
    is_us,
    our_fouls: situation.fouls.us,
    their_fouls: situation.fouls.them,
  }
}

// Our chance after each of our choices, by the plain model.
fn our_choices(edit plain: Plain, now: Moment, turn: Turn) -> List<Weighed> {
  match turn {
    :ours => plain.offenses(now)
    :line => plain.free_throws(1, now)
    :theirs => plain.early_defenses(now).map(it => Weighed { ..it, chance: 1.0 - it.chance })
  }
}

fn expect_same_advice(solution: Solution, edit plain: Plain, situation: Situation) {
  advice = advise(solution, situation)
  now = moment(solution.setup, situation)
  expected = our_choices(edit plain, now, situation.turn)

  rounding = rounding_allowance(solution.setup, situation.position(solution.setup.timing))
  expect advice.options.map(it => it.choice) == expected.map(it => it.choice)
  for i, it in expected {
    expect is_close(advice.options[i].chance, it.chance, rounding)
  }

  ranked = expected.sorted_by(it => -it.chance)
  best = ranked[0]
  gap = best.chance - (ranked.get(1) else best).chance
  expect is_close(advice.best.chance, best.chance, rounding)
    and is_close(advice.edge(), gap, rounding)

  // Closer to a boundary than the rounding, the two models may differ. There the claims decide.
  if gap > rounding { expect advice.best.choice == best.choice }
  if (gap - 0.0005).abs() > rounding {
    expect advice.is_toss_up() == (ranked.size > 1 and gap < 0.0005)
  }

  announced = if situation.turn == :ours { plain.possession(now) } else { best.chance }

  expect is_close(advice.chance(), announced, rounding)
  foul_cost = best.chance - announced
  if (foul_cost - 0.0005).abs() > rounding { expect advice.expects_foul() == (foul_cost >= 0.0005) }
}

test "the chances, the gap and the call agree with the plain model, whatever the rates" (
  setup: Setup,
  asked: Situation,
) {
  set_time_limit(120s)
  solution = solve(setup, asked.scope())
  var plain = Plain(setup, safe_lead: 25)
  for margin in -max_margin..=max_margin {
    situation = Situation { ..asked, margin }
    expect_same_advice(solution, edit plain, situation)
  }
}

test "with the usual rates, every square agrees with the plain model" {
  set_time_limit(120s)
  turn = each(Turn.theirs, Turn.ours, Turn.line)
  solution = solve(Setup {}, Scope { seconds: 60 })
  var plain = Plain(Setup {})
  for seconds in 1..=60 {
    for margin in -max_margin..=max_margin {
      situation = Situation { margin, seconds, turn }
      expect_same_advice(solution, edit plain, situation)
    }
  }
}

// A game's call, our chance, and each choice's, in thousandths of a percent.
fn answer(game: Str) -> Text { answer_with(Setup {}, game) }

fn answer_with(setup: Setup, game: Str) -> Text {
  situation = read_situation(game) else panic("the game is refused")
  advice = advise(solve(setup, situation.scope()), situation)
  chances = advice.options.map(it => thousandths(it.chance)).join(" ")
  "{words.call(advice, situation.turn.phase)} {thousandths(advice.chance())}: {chances}"
}

fn thousandths(chance: Chance) -> Text { (F64(chance) / 1e7).to_fixed(3) }

test answer {
  "3_6_theirs_full_0_0"   => "Foul 95.420: 86.487 95.420"
  "-2_22_theirs_full_0_0" => "Foul 8.592: 0.000 8.592"
  "-2_22_theirs_8_0_0"    => "Defend 12.036: 12.036 8.592"
  "1_20_ours_20_0_0"      => "Expect a foul 82.808: 100.000 74.110 72.125"
  "1_20_ours_19_0_0"      => "Expect a foul 82.808: 90.799 74.110 72.125"
  "0_20_ours_2_0_0"       => "Quick two 46.366: 46.366 45.464"
  "0_20_theirs_1_0_0"     => "Defend 57.430: 57.430"
  "1_6_theirs_full_0_0"   => "Defend 55.000: 55.000 48.964"
  "1_6_theirs_full_1_0"   => "Foul 62.757: 59.050 62.757"
  "1_6_theirs_full_2_0"   => "Foul 77.588: 59.050 77.588"
  "-1_5_ours_full_0_0"    => "Quick two 45.000: 45.000 29.700"
  "-1_5_ours_full_0_1"    => "Expect a foul 28.900: 45.000 29.700"
  "-1_8_theirs_full_0_0"  => "Foul 12.455: 0.000 12.455"
  "-1_8_theirs_full_1_0"  => "Foul 9.201: 0.000 9.201"
  "-1_8_theirs_full_2_0"  => "Foul 5.740: 0.000 5.740"
  "-1_4_theirs_full_1_0"  => "Nothing wins 0.000: 0.000 0.000"
  "-1_15_theirs_6_1_0"    => "Defend 22.634: 22.634 15.241"
  "0_30_ours_full_0_0"    => "Run down the clock 56.236: 56.236 55.209 53.046"
  "-3_45_ours_9_2_1"      => "Quick three 18.261: 18.171 14.417 18.261"
}

test "a tenth of a point can flip the call" {
  expect answer_with(Setup { them: Team { three: 35 } }, "2_4_theirs")
    == "Defend 74.800: 74.800 74.682"
  expect answer_with(Setup { them: Team { three: 35.4 } }, "2_4_theirs")
    == "Foul 74.679: 74.512 74.679"
  expect answer_with(Setup { them: Team { free_throw: 74.4 } }, "1_13_theirs")
    == "Defend 55.000: 55.000 54.914"
  expect answer_with(Setup { them: Team { free_throw: 74 } }, "1_13_theirs")
    == "Foul 55.128: 55.000 55.128"
}

test "the tenths of our threes, our free throws and overtime reach the chances" {
  threes = Setup { us: Team { three: 36.4 } }
  expect answer_with(threes, "-2_20_ours").starts_with("Quick three 24.749:")
  line = Setup { us: Team { free_throw: 78.5 } }
  expect answer_with(line, "-1_3_line").starts_with("Try to make it 29.194:")
  expect answer_with(Setup { ..line, overtime: 52.5 }, "-1_3_line")
    .starts_with("Try to make it 30.627:")
}

test "the same game from both benches adds up to 100%" {
  expect answer("2_15_theirs_10_1_2").starts_with("Defend 72.469:")
  expect answer("-2_15_ours_10_2_1").starts_with("Run down the clock 27.531:")
}

test "better threes for them all but close the gap between defending and fouling" {
  expect answer_with(Setup { them: Team { three: 40 } }, "3_20_theirs")
    == "Defend 85.523: 85.523 85.431"
}
