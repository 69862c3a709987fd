// What can come of each choice, and how likely it is.
import ./odds { Odds, made_and_kept, odds_of, odds_of_both, sure }
import ./position { Choice, Fouls, Phase, Position, Seconds, shot_clock_if_on }
import ./setup { Percent, Setup, Side }

pub table Event     | points: Int {
  no_foul           | 0
  clock_run_down    | 0
  fouled            | 0
  foul_to_give      | 0
  fouled_on_three   | 0
  made_two          | 2
  made_three        | 3
  made_free_throw   | 1
  missed            | 0
  offensive_rebound | 0
  defensive_rebound | 0
  turnover          | 0
}

pub data Outcome { event: Event, odds: Odds, next: Position }

pub fn outcomes(setup: Setup, from: Position, choice: Choice) -> List<Outcome> {
  require from.choices(setup.timing).has(choice)
  claim result.sum(outcome => outcome.odds) == sure
  claim never panics

  // The clock never runs backward, and play never goes round in a circle.
  claim every outcome in result { outcome.next.seconds <= from.seconds }
  claim every outcome in result { outcome.next.stage() < from.stage() }

  // Only the team with the ball scores, and it gets just what its shot is worth.
  claim every outcome in result {
    outcome.next.margin - from.margin
      == if from.ball == :us { outcome.event.points } else { -outcome.event.points }
  }

  // Fouls to give never come back.
  claim every outcome in result {
    outcome.next.fouls.us <= from.fouls.us and outcome.next.fouls.them <= from.fouls.them
  }

  // A team can't foul its way to the buzzer.
  claim if choice == :foul {
    every outcome in result { outcome.next.seconds > 0 }
  }

  // A leader that can outlast the game clock holds the ball to the buzzer. Any other team that runs
  // down the clock leaves itself time for a shot.
  spec lead = if from.ball == :us { from.margin } else { -from.margin }
  claim if choice == :run_clock {
    every outcome in result {
      if lead > 0 and from.seconds <= (from.shot_clock else from.seconds) {
        outcome.next.seconds == 0 and outcome.next.margin == from.margin
      } else {
        outcome.next.lower_clock() == setup.timing.shot and outcome.next.ball == from.ball
      }
    }
  }

  match choice {
    :defend => defend(setup, from)
    :foul => foul(setup, from)
    :run_clock => run_clock(setup, from)
    :shoot_two => shoot(setup, from, :made_two, setup.team(from.ball).two)
    :shoot_three => shoot(setup, from, :made_three, setup.team(from.ball).three)
    :try_to_make => free_throw(setup, from, setup.team(from.ball).free_throw)
    :miss_on_purpose => free_throw(setup, from, 0)
  }
}

fn defend(setup: Setup, from: Position) -> List<Outcome> {
  phase: Phase = if from.phase == :late_defense { :must_shoot } else { :offense }
  [outcome(setup, from, :no_foul, sure, 0, phase)]
}

fn foul(setup: Setup, from: Position) -> List<Outcome> {
  // Only a team that's behind is looking to shoot as the foul comes.
  is_behind = if from.ball == :us { from.margin < 0 } else { from.margin > 0 }
  late = if is_behind { odds_of(setup.team(from.ball.other()).late_foul) } else { 0 }
  taken = setup.timing.time_to_foul()
  clean = if from.has_foul_to_give() {
    outcome(setup, from, :foul_to_give, sure - late, taken, :defense)
  } else {
    outcome(setup, from, :fouled, sure - late, taken, :two_free_throws)
  }

  [clean, outcome(setup, from, :fouled_on_three, late, taken, :three_free_throws)]
}

// Unless it can hold the ball to the buzzer, the offense leaves itself just enough time for a shot,
// on whichever clock ends first.
fn run_clock(setup: Setup, from: Position) -> List<Outcome> {
  saved = if from.can_hold_ball() { 0 } else { setup.timing.shot }
  taken = from.lower_clock() - saved
  [outcome(setup, from, :clock_run_down, sure, taken, :late_defense)]
}

fn shoot(setup: Setup, from: Position, basket: Event, rate: Percent) -> List<Outcome> {
  team = setup.team(from.ball)
  taken = min(setup.timing.shot, from.lower_clock())
  gets_shot = 100 - team.turnover
  (made, kept) = made_and_kept(gets_shot, rate, team.rebound, taken, setup.timing.shot)
  [outcome(setup, from, basket, made, taken, :defense)]
    + miss(setup, from, odds_of(gets_shot) - made, kept, taken + setup.timing.rebound)
    + [outcome(setup, from, :turnover, odds_of(team.turnover), taken, :defense)]
}

fn free_throw(setup: Setup, from: Position, rate: Percent) -> List<Outcome> {
  if from.phase == :one_free_throw {
    kept = odds_of_both(100 - rate, setup.team(from.ball).free_throw_rebound)
    made = outcome(setup, from, :made_free_throw, odds_of(rate), 0, :defense)
    return [made] + miss(setup, from, odds_of(100 - rate), kept, setup.timing.rebound)
  }

  phase: Phase = if from.phase == :two_free_throws { :one_free_throw } else { :two_free_throws }
  [
    outcome(setup, from, :made_free_throw, odds_of(rate), 0, phase),
    outcome(setup, from, :missed, odds_of(100 - rate), 0, phase),
  ]
}

// Shares out a miss by who gets the rebound. Of its odds, the offense gets those that are `kept`.
fn miss(setup: Setup, from: Position, odds: Odds, kept: Odds, taken: Int) -> List<Outcome> {
  if taken >= from.seconds {
    return [outcome(setup, from, :missed, odds, taken, :defense)]
  }

  [
    outcome(setup, from, :offensive_rebound, kept, taken, :defense),
    outcome(setup, from, :defensive_rebound, odds - kept, taken, :defense),
  ]
}

fn outcome(
  setup: Setup,
  from: Position,
  event: Event,
  odds: Odds,
  taken: Int,
  phase: Phase,
) -> Outcome {
  scored = if from.ball == :us { event.points } else { -event.points }
  seconds = max(from.seconds - taken, 0)
  ball = ball_after(from.ball, event, phase)
  left = if ball == from.ball {
    shot_clock_kept(setup, from, event, taken)
  } else {
    setup.timing.shot_clock
  }

  next = Position {
    seconds,
    margin: from.margin + scored,
    ball,
    phase,
    shot_clock: shot_clock_if_on(left, seconds, phase),
    fouls: fouls_after(from, event),
  }

  Outcome { event, odds, next }
}

fn ball_after(ball: Side, event: Event, phase: Phase) -> Side {
  if phase == :defense and event is not :offensive_rebound | :foul_to_give {
    ball.other()
  } else {
    ball
  }
}

// What's on the shot clock if the ball hasn't changed hands.
fn shot_clock_kept(setup: Setup, from: Position, event: Event, taken: Seconds) -> Int {
  left = from.lower_clock() - taken
  reset = setup.timing.counted(setup.timing.reset)
  match event {
    :offensive_rebound => reset
    :foul_to_give => max(left, reset)
    else => left
  }
}

fn fouls_after(from: Position, event: Event) -> Fouls {
  if event is not :foul_to_give | :fouled_on_three or not from.has_foul_to_give() {
    return from.fouls
  }

  defense = from.ball.other()
  from.fouls.with_count(defense, from.fouls.of(defense) - 1)
}
