import ./plain { Plain, Weighed }
import ./setup { Team, Timing }

type ShortClock = Int where 1 <= it <= 6
type LongClock = Int where 7 <= it <= 60

// Rounding down at each step costs a few billionths in all, and a hurried shot under a millionth.
fn is_close(chance: Chance, expected: F64) -> Bool { (F64(chance) / 1e9 - expected).abs() < 1e-6 }

// The plain model's chances are those of the team with the ball.
fn plain_choices(edit plain: Plain, position: Position) -> List<Weighed> {
  (left, is_us) = (position.seconds, position.ball == :us)
  lead = if is_us { position.margin } else { -position.margin }
  match position.phase {
    :defense => plain.early_defenses(left, lead, is_us)
    :offense => plain.offenses(left, lead, is_us)
    :late_defense => plain.late_defenses(left, lead, is_us)
    :must_shoot => plain.shots(left, lead, is_us)
    :one_free_throw => plain.free_throws(1, left, lead, is_us)
    :two_free_throws => plain.free_throws(2, left, lead, is_us)
    :three_free_throws => plain.free_throws(3, left, lead, is_us)
  }
}

// The tree can reach any phase for either team, and shows the worse choices there too.
fn expect_same_choices(solution: Solution, edit plain: Plain, seconds: Seconds, margin: Margin) {
  for ball in Side.all {
    for phase in Phase.all {
      position = Position { seconds, margin, ball, phase }
      options = solution.options(position)
      expected = plain_choices(edit plain, position)
      expect options.map(it => it.choice) == expected.map(it => it.choice)
      for i, it in expected {
        expect is_close(options[i].chance, if ball == :us { it.chance } else { 1.0 - it.chance })
      }
    }
  }
}

fn expect_agreement(setup: Setup, seconds: Seconds, widest: Int) {
  solution = solve(setup, seconds)
  var plain = Plain(setup)
  for left in 1..=seconds {
    for margin in -widest..=widest {
      ours = Position { seconds: left, margin, ball: :us, phase: :defense }
      theirs = Position { ..ours, ball: :them }
      defended = Position { ..ours, phase: :offense }
      at_line = Position { ..ours, phase: :one_free_throw }
      expect is_close(solution.chance(ours), plain.possession(left, margin, true))
      expect is_close(solution.chance(theirs), 1.0 - plain.possession(left, -margin, false))
      expect is_close(solution.chance(defended), plain.defended(left, margin, true))
      expect is_close(solution.chance(at_line), plain.line(1, left, margin, true))
      expect_same_choices(solution, edit plain, left, margin)
    }
  }
}

test "short games agree with the plain model, whatever the rates" (
  setup: Setup,
  seconds: ShortClock,
) {
  set_time_limit(120s)
  expect_agreement(setup, seconds, 4)
}

test "a whole minute agrees with the plain model, which has no safe lead" {
  set_time_limit(120s)
  them = Team {
    two: 55,
    three: 38,
    free_throw: 68,
    rebound: 22,
    free_throw_rebound: 18,
    turnover: 13,
    late_foul: 9,
  }

  expect_agreement(Setup {}, 60, 12)
  expect_agreement(
    Setup { them, timing: Timing { shot: 3, foul: 1, shot_clock: 14 }, overtime: 42 },
    60,
    12,
  )
}

// Short games never meet the shot clock or the safe lead.
test "a long game agrees with the plain model at every margin, whatever the rates" (
  setup: Setup,
  seconds: LongClock,
) {
  set_time_limit(120s)
  solution = solve(setup, seconds)
  var plain = Plain(setup, safe_lead: 25)
  for margin in -24..=24 { expect_same_choices(solution, edit plain, seconds, margin) }
}

test "up three with one shot left, the chances are those worked out by hand" {
  setup = Setup { timing: Timing { shot: 5, foul: 4, rebound: 1 } }
  position = Position { seconds: 5, margin: 3, ball: :them, phase: :defense }

  // Defending, they tie 90% × 33% of the time, and win half of those games.
  // Fouling leaves one second, which a rebound uses up. So they need the late foul (4%) and all
  // three free throws (76%³). Our heave then wins 90% × 10%, and overtime settles the rest.
  expect solve(setup, 5).options(position) == [
    Option { choice: :defend, chance: 851_500_000 },
    Option { choice: :foul, chance: 992_010_636 },
  ]
}

test "if the choices are equally good, the plain one is recommended" {
  solution = solve(Setup {}, 4)
  position = Position { seconds: 4, margin: 12, ball: :them, phase: :defense }
  expect solution.best(position) == Option { choice: :defend, chance: certain }
  expect solution.best(Position { ..position, seconds: 0 }) is none
}

test "a bigger lead never hurts" {
  solution = solve(Setup {}, 30)
  for seconds in 0..=30 {
    for margin in -12..12 {
      for ball in Side.all {
        position = Position { seconds, margin, ball, phase: :defense }
        expect solution.chance(position)
          <= solution.chance(Position { ..position, margin: margin + 1 })
      }
    }
  }
}
