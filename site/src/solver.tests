import ./helpers { is_close, rounding_allowance }
import ./input { all_inputs }
import ./number { Number }
import ./plain { Moment, Plain, Weighed }
import ./position { Seconds }
import ./setup { Team, Timing }

type ShortClock = Int where 1 <= it <= 6
type LongClock = Int where 7 <= it <= 60

// A shot clock that's off is one that outlasts the game.
fn moment(position: Position) -> Moment {
  is_us = position.ball == :us
  lead = if is_us { position.margin } else { -position.margin }
  Moment {
    left: position.seconds,
    shot_clock: position.shot_clock else 99,
    lead,
    is_us,
    our_fouls: position.fouls.us,
    their_fouls: position.fouls.them,
  }
}

// The plain model's chances are those of the team with the ball.
fn plain_choices(edit plain: Plain, position: Position) -> List<Weighed> {
  now = moment(position)
  match position.phase {
    :defense => plain.early_defenses(now)
    :offense => plain.offenses(now)
    :late_defense => plain.late_defenses(now)
    :must_shoot => plain.shots(now)
    :one_free_throw => plain.free_throws(1, now)
    :two_free_throws => plain.free_throws(2, now)
    :three_free_throws => plain.free_throws(3, now)
  }
}

// The tree can reach any phase for either team, so this gives all the tied games that were solved.
fn ties(solution: Solution, seconds: Seconds, fouls: Fouls) -> List<Position> {
  var found = List<Position>()
  for ball in Side.all {
    for phase in Phase.all {
      for left in 0..seconds {
        shot_clock = ShotClockLeft.of(left)
        found.push(Position { seconds, margin: 0, ball, phase, shot_clock, fouls })
      }
    }
  }

  found.retain(it => solution.covers(it))
  expect found.size >= Side.all.size * Phase.all.size
  found
}

fn up_to(most: Fouls) -> List<Fouls> {
  List
    .filled_by(most.us + 1, us => us)
    .flat_map(us => List.filled_by(most.them + 1, them => Fouls { us, them }))
}

// The tree shows the worse choices too.
fn expect_same_choices(solution: Solution, edit plain: Plain, seconds: Seconds, widest: Int) {
  for tied in up_to(solution.scope.fouls).flat_map(fouls => ties(solution, seconds, fouls)) {
    within = rounding_allowance(solution.setup, tied)
    for margin in -widest..=widest {
      position = Position { ..tied, margin }
      options = solution.options(position)
      expected = plain_choices(edit plain, position)
      ours = expected.map(it => if position.ball == :us { it.chance } else { 1.0 - it.chance })
      expect options.map(it => it.choice) == expected.map(it => it.choice)
      for i, chance in ours { expect is_close(options[i].chance, chance, within) }

      best = if position.chooser() == :us { ours.max() } else { ours.min() }
      expect best is some(chance) and is_close(solution.chance(position), chance, within)
    }
  }
}

fn expect_agreement(setup: Setup, scope: Scope, widest: Int) {
  solution = solve(setup, scope)
  var plain = Plain(setup)
  for left in 1..=scope.seconds { expect_same_choices(solution, edit plain, left, widest) }
}

test "short games agree with the plain model, whatever the rates" (
  setup: Setup,
  asked: Scope,
  seconds: ShortClock,
) {
  set_time_limit(120s)
  expect_agreement(setup, Scope { ..asked, seconds }, 4)
}

// Few drawn setups have whole rates, whose hurried shots are rounded in their own way.
test "short games agree with the plain model, whatever the whole rates" (
  drawn: Setup,
  asked: Scope,
  seconds: ShortClock,
) {
  set_time_limit(120s)
  var setup = drawn
  for input in all_inputs {
    whole = Number(input.value_in(drawn).to_int(:half_up))
    setup = input.set_in(setup, whole) else panic("a range's ends are whole")
  }

  expect_agreement(setup, Scope { ..asked, seconds }, 4)
}

test "a whole minute agrees with the plain model, which has no safe lead" {
  set_time_limit(120s)
  them = Team {
    two: 55,
    three: 38,
    free_throw: 68,
    rebound: 22,
    free_throw_rebound: 18,
    turnover: 13,
    late_foul: 9,
  }

  expect_agreement(Setup {}, Scope { seconds: 60 }, 12)
  expect_agreement(
    Setup { them, timing: Timing { shot: 3, foul: 1, shot_clock: 14 }, overtime: 42 },
    Scope { seconds: 60, shot_clock: 9 },
    12,
  )
}

// Short games never meet a full shot clock or the safe lead.
test "a long game agrees with the plain model at every margin, whatever the rates" (
  setup: Setup,
  asked: Scope,
  seconds: LongClock,
) {
  set_time_limit(120s)
  solution = solve(setup, Scope { ..asked, seconds })
  var plain = Plain(setup, safe_lead: 25)
  expect_same_choices(solution, edit plain, seconds, 24)
}

test "up three with one shot left, the chances are those worked out by hand" {
  setup = Setup { timing: Timing { shot: 5, foul: 4, rebound: 1 } }
  position = Position { seconds: 5, margin: 3, ball: :them, phase: :defense }

  // Defending, they tie 90% × 33% of the time, and win half of those games.
  // Fouling leaves one second, which a rebound uses up. So they need the late foul (4%) and all
  // three free throws (76%³). Our heave then wins 90% × 10%, and overtime settles the rest.
  expect solve(setup, Scope { seconds: 5 }).options(position) == [
    Option { choice: :defend, chance: 851_500_000 },
    Option { choice: :foul, chance: 992_010_636 },
  ]
}

test "if the choices are equally good, the plain one is recommended" {
  solution = solve(Setup {}, Scope { seconds: 4 })
  position = Position { seconds: 4, margin: 12, ball: :them, phase: :defense }
  expect solution.best(position) == Option { choice: :defend, chance: certain }
  expect solution.best(Position { ..position, seconds: 0 }) is none
}

test "a bigger lead never hurts" {
  solution = solve(Setup {}, Scope { seconds: 30 })
  for seconds in 0..=30 {
    for margin in -12..12 {
      for ball in Side.all {
        shot_clock: ShotClockLeft? = if seconds > 24 { 24 } else { none }
        position = Position { seconds, margin, ball, phase: :defense, shot_clock }
        expect solution.chance(position)
          <= solution.chance(Position { ..position, margin: margin + 1 })
      }
    }
  }
}
