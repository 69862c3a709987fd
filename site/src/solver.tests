import ./plain { Plain }
import ./setup { Team, Timing }

type ShortClock = Int where 1 <= it <= 6

// Rounding down at each step costs a few billionths in all.
fn is_close(chance: Chance, expected: F64) -> Bool { (F64(chance) / 1e9 - expected).abs() < 1e-6 }

fn expect_agreement(setup: Setup, seconds: Seconds, widest: Int) {
  solution = solve(setup, seconds)
  var plain = Plain(setup)
  for left in 1..=seconds {
    for margin in -widest..=widest {
      ours = Position { seconds: left, margin, ball: :us, phase: :defense }
      theirs = Position { ..ours, ball: :them }
      defended = Position { ..ours, phase: :offense }
      at_line = Position { ..ours, phase: :one_free_throw }
      expect is_close(solution.chance(ours), plain.possession(left, margin, true))
      expect is_close(solution.chance(theirs), 1.0 - plain.possession(left, -margin, false))
      expect is_close(solution.chance(defended), plain.defended(left, margin, true))
      expect is_close(solution.chance(at_line), plain.line(1, left, margin, true))
    }
  }
}

test "short games agree with the plain model, whatever the rates" (
  setup: Setup,
  seconds: ShortClock,
) {
  set_time_limit(120s)
  expect_agreement(setup, seconds, 4)
}

test "a whole minute agrees with the plain model, which has no safe lead" {
  set_time_limit(120s)
  them = Team {
    two: 55,
    three: 38,
    free_throw: 68,
    rebound: 22,
    free_throw_rebound: 18,
    turnover: 13,
    late_foul: 9,
  }

  expect_agreement(Setup {}, 60, 12)
  expect_agreement(
    Setup { them, timing: Timing { shot: 3, foul: 1, shot_clock: 14 }, overtime: 42 },
    60,
    12,
  )
}

test "up three with one shot left, the chances are those worked out by hand" {
  setup = Setup { timing: Timing { shot: 5, foul: 4, rebound: 1 } }
  position = Position { seconds: 5, margin: 3, ball: :them, phase: :defense }

  // Defending, they tie 90% × 33% of the time, and win half of those games.
  // Fouling leaves one second, which a rebound uses up. So they need the late foul (4%) and all
  // three free throws (76%³). Our heave then wins 90% × 10%, and overtime settles the rest.
  expect solve(setup, 5).options(position) == [
    Option { choice: :defend, chance: 851_500_000 },
    Option { choice: :foul, chance: 992_010_636 },
  ]
}

test "if the choices are equally good, the plain one is recommended" {
  solution = solve(Setup {}, 4)
  position = Position { seconds: 4, margin: 12, ball: :them, phase: :defense }
  expect solution.best(position) == Option { choice: :defend, chance: certain }
  expect solution.best(Position { ..position, seconds: 0 }) is none
}

test "a bigger lead never hurts" {
  solution = solve(Setup {}, 30)
  for seconds in 0..=30 {
    for margin in -12..12 {
      for ball in Side.all {
        position = Position { seconds, margin, ball, phase: :defense }
        expect solution.chance(position)
          <= solution.chance(Position { ..position, margin: margin + 1 })
      }
    }
  }
}
