import ./helpers { at }
import ./setup { ShotClockLeft, Team, Timing }

// No two of these rates are alike, so using the wrong one changes an answer.
const game = Setup {
  us: Team {
    two: 50,
    three: 40,
    free_throw: 80,
    rebound: 25,
    free_throw_rebound: 15,
    turnover: 10,
    late_foul: 4,
  },
  them: Team {
    two: 60,
    three: 30,
    free_throw: 70,
    rebound: 35,
    free_throw_rebound: 12,
    turnover: 20,
    late_foul: 7,
  },
  timing: Timing { shot: 5, foul: 2, rebound: 1, shot_clock: 24, reset: 16 },
}

fn results(from: Position, choice: Choice, setup: Setup = game) -> List<(Event, Int, Position)> {
  outcomes(setup, from, choice).map(it => (it.event, Int(it.odds), it.next))
}

test "a shot is made, rebounded by either team or never taken" {
  expect results(at(20, 3, :them, :offense), :shoot_three) == [
    (:made_three, 240_000_000, at(15, 0, :us, :defense)),
    (:offensive_rebound, 196_000_000, at(14, 3, :them, :defense)),
    (:defensive_rebound, 364_000_000, at(14, 3, :us, :defense)),
    (:turnover, 200_000_000, at(15, 3, :us, :defense)),
  ]
}

test "a shot with two of its five seconds keeps two fifths of its percentage" {
  expect results(at(2, -1, :us, :offense), :shoot_two) == [
    (:made_two, 180_000_000, at(0, 1, :them, :defense)),
    (:missed, 720_000_000, at(0, -1, :them, :defense)),
    (:turnover, 100_000_000, at(0, -1, :them, :defense)),
  ]
}

test "a shot with one of its seven seconds is rounded to a millionth, and its odds add up to one" {
  slow = Setup { timing: Timing { shot: 7 } }

  // 90% × 33% ÷ 7 is 42,428.57 millionths.
  expect results(at(1, -3, :us, :offense), :shoot_three, setup: slow).map(it => (it.0, it.1))
    == [(:made_three, 42_428_000), (:missed, 857_572_000), (:turnover, 100_000_000)]
}

test "a foul on a team that's behind may give it three shots" {
  expect results(at(20, 3, :them, :defense), :foul) == [
    (:fouled, 960_000_000, at(18, 3, :them, :two_free_throws)),
    (:fouled_on_three, 40_000_000, at(18, 3, :them, :three_free_throws)),
  ]
  expect results(at(20, -1, :us, :defense), :foul)[1].1 == 70_000_000
  expect results(at(20, 0, :us, :defense), :foul)[1].1 == 0
  expect results(at(20, 0, :them, :defense), :foul)[1].1 == 0
}

test "a foul takes no longer than the shot that it prevents" {
  slow = Setup { ..game, timing: Timing { shot: 3, foul: 9 } }
  expect results(at(20, 3, :them, :defense), :foul, setup: slow)[0].2.seconds == 17
}

test "only the last free throw is rebounded, and only the rebound takes time" {
  expect results(at(9, 3, :them, :three_free_throws), :try_to_make) == [
    (:made_free_throw, 700_000_000, at(9, 2, :them, :two_free_throws)),
    (:missed, 300_000_000, at(9, 3, :them, :two_free_throws)),
  ]
  expect results(at(9, 2, :them, :one_free_throw), :try_to_make) == [
    (:made_free_throw, 700_000_000, at(9, 1, :us, :defense)),
    (:offensive_rebound, 36_000_000, at(8, 2, :them, :defense)),
    (:defensive_rebound, 264_000_000, at(8, 2, :us, :defense)),
  ]
  expect results(at(9, -2, :us, :one_free_throw), :miss_on_purpose).map(it => it.1)
    == [0, 150_000_000, 850_000_000]
}

test "the clock is run down to the last shot, or as far as the shot clock allows" {
  expect results(at(20, 0, :us, :offense), :run_clock)
    == [(:clock_run_down, 1_000_000_000, at(5, 0, :us, :late_defense))]
  late = at(31, 0, :us, :late_defense, shot_clock: 5)
  expect results(at(50, 0, :us, :offense, shot_clock: 24), :run_clock)[0].2 == late
  expect results(late, :defend)[0].2 == at(31, 0, :us, :must_shoot, shot_clock: 5)
}

test "a choice is offered only if there's time for it" {
  expect at(3, 3, :them, :defense).choices(game.timing) == [:defend, :foul]
  expect at(2, 3, :them, :defense).choices(game.timing) == [:defend]
  expect at(6, 0, :us, :offense).choices(game.timing) == [:run_clock, :shoot_two, :shoot_three]
  expect at(5, 0, :us, :offense).choices(game.timing) == [:shoot_two, :shoot_three]
  expect at(31, 0, :us, :must_shoot).choices(game.timing) == [:shoot_two, :shoot_three]
}

test "a leader holds the ball to the buzzer, unless the shot clock ends first" {
  (ball, margin) = each((Side.us, 1), (Side.them, -1))
  for seconds in 1..=24 {
    from = at(seconds, margin, ball, :offense)
    expect from.choices(game.timing) == [:run_clock, :shoot_two, :shoot_three]
    expect results(from, :run_clock)
      == [(:clock_run_down, 1_000_000_000, at(0, margin, ball, :late_defense))]
  }

  // With a second more, it has used up its shot clock by 0:06, and can still be fouled.
  late = at(6, margin, ball, :late_defense, shot_clock: 5)
  expect results(at(25, margin, ball, :offense, shot_clock: 24), :run_clock)[0].2 == late
  expect late.choices(game.timing) == [:defend, :foul]
  expect results(late, :defend)[0].2.choices(game.timing) == [:shoot_two, :shoot_three]
}

test "a team that's tied or behind can't hold the ball" {
  (ball, margin) = each((Side.us, 0), (Side.them, 0), (Side.us, -1), (Side.them, 1))
  expect at(5, margin, ball, :offense).choices(game.timing) == [:shoot_two, :shoot_three]
  expect results(at(6, margin, ball, :offense), :run_clock)[0].2.seconds == 5
}

test "a choice is offered only if the shot clock has time for it too" {
  expect at(20, 3, :them, :defense, shot_clock: 2).choices(game.timing) == [:defend, :foul]
  expect at(20, 3, :them, :defense, shot_clock: 1).choices(game.timing) == [:defend]
  expect at(20, 1, :us, :offense, shot_clock: 6).choices(game.timing).has(:run_clock)
  expect at(20, 1, :us, :offense, shot_clock: 5).choices(game.timing) == [:shoot_two, :shoot_three]
  expect at(4, 1, :us, :offense, shot_clock: 3).choices(game.timing) == [:shoot_two, :shoot_three]
}

test "a shot that the shot clock hurries takes the time that's left, and is rebounded as usual" {
  expect results(at(40, 0, :us, :offense, shot_clock: 2), :shoot_two) == [
    (:made_two, 180_000_000, at(38, 2, :them, :defense, shot_clock: 24)),
    (:offensive_rebound, 180_000_000, at(37, 0, :us, :defense, shot_clock: 16)),
    (:defensive_rebound, 540_000_000, at(37, 0, :them, :defense, shot_clock: 24)),
    (:turnover, 100_000_000, at(38, 0, :them, :defense, shot_clock: 24)),
  ]
  expect results(at(3, 0, :us, :offense, shot_clock: 2), :shoot_two).map(it => (it.0, it.2.seconds))
    == [(:made_two, 1), (:missed, 0), (:turnover, 1)]
}

test "the rebounds of a hurried shot are each less than a millionth off, and the odds add up to one" {
  slow = Setup { timing: Timing { shot: 7 } }

  // Of 857,571.43 millionths that miss, 28% is 240,120 and 72% is 617,451.43.
  expect results(at(20, 0, :us, :offense, shot_clock: 1), :shoot_three, setup: slow).map(it => it.1)
    == [42_428_000, 240_120_000, 617_452_000, 100_000_000]
}

test "the shot clock is off at the line" {
  expect results(at(40, 3, :them, :defense, shot_clock: 8), :foul)[0].2
    == at(38, 3, :them, :two_free_throws)
}

test "any offensive rebound sets the shot clock to the reset, which is no more than a full one" {
  (reset, left) = each((16, 16), (30, 24))
  setup = Setup { ..game, timing: Timing { ..game.timing, reset } }
  expect results(at(50, 0, :us, :offense, shot_clock: 24), :shoot_two, setup: setup)[1].2
    == at(44, 0, :us, :defense, shot_clock: left)
  expect results(at(50, 0, :us, :one_free_throw), :miss_on_purpose, setup: setup)[1].2
    == at(49, 0, :us, :defense, shot_clock: left)
}

test "any foul uses up a foul to give, and only a late one then gives free throws" {
  from = Position { ..at(40, 3, :them, :defense, shot_clock: 24), fouls: Fouls { us: 2, them: 1 } }
  fouls = Fouls { us: 1, them: 1 }
  expect results(from, :foul) == [
    (:foul_to_give, 960_000_000, Position { ..at(38, 3, :them, :defense, shot_clock: 22), fouls }),
    (:fouled_on_three, 40_000_000, Position { ..at(38, 3, :them, :three_free_throws), fouls }),
  ]
}

test "the offense's own fouls to give don't keep it from the line" {
  from = Position { ..at(20, 3, :us, :defense), fouls: Fouls { us: 2 } }
  expect results(from, :foul)[0]
    == (:fouled, 1_000_000_000, Position { ..from, seconds: 18, phase: :two_free_throws })
}

test "a foul to give on the last of the shot clock starts play again, with the reset" {
  late = Position { ..at(30, 0, :us, :late_defense, shot_clock: 2), fouls: Fouls { them: 1 } }
  expect results(late, :foul)[0].2 == at(28, 0, :us, :defense, shot_clock: 16)
}

fn odds_of_a_three(us: Team, shot: Int, shot_clock: ShotClockLeft?) -> List<Int> {
  setup = Setup { us, timing: Timing { shot } }
  results(at(20, 0, :us, :offense, shot_clock: shot_clock), :shoot_three, setup: setup)
    .map(it => it.1)
}

test "the odds from three rates with tenths are exact" {
  // 89.9% × 64.7% is 58.1653% that miss, and 28.3% of those is 16.4607799%.
  expect odds_of_a_three(Team { three: 35.3, turnover: 10.1, rebound: 28.3 }, 5, none)
    == [317_347_000, 164_607_799, 417_045_201, 101_000_000]
}

test "the least likely outcome still has odds, even in a hurry" {
  us = Team { three: 99.9, turnover: 99.9, rebound: 0.1 }
  expect odds_of_a_three(us, 5, none) == [999_000, 1, 999, 999_000_000]

  // 0.1% × 0.1% ÷ 12 is 83.3 billionths.
  expect odds_of_a_three(Team { ..us, three: 0.1, rebound: 99.9 }, 12, 1)
    == [83, 998_917, 1000, 999_000_000]
}

test "a hurried shot is rounded to a billionth if any of its three rates has a tenth" {
  expect odds_of_a_three(Team { three: 33.1 }, 7, 1)[0] == 42_557_142
  expect odds_of_a_three(Team { turnover: 10.1 }, 7, 1)[0] == 42_381_428
  expect odds_of_a_three(Team { rebound: 28.1 }, 7, 1)[0] == 42_428_571
  expect odds_of_a_three(Team { two: 50.1 }, 7, 1)[0] == 42_428_000
}
