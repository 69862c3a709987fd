// The rules of play as README.md gives them, with proofs that play.stet keeps them. The solver and
// its definition both take their outcomes from play.stet, so their agreeing says nothing of these.
// Nothing here is ever run, and the rules are written without any of play.stet's helpers.
import ./play { Event, Outcome, outcomes }
import ./position { Choice, Phase, Position }
import ./setup { Setup, Side }

// Each choice leads only to its own kinds of event, and to none of them twice.
pub proof fn events_fit_the_choice(setup: Setup, from: Position, choice: Choice) {
  require from.choices(setup.timing).has(choice)

  spec all = outcomes(setup, from, choice)
  claim every outcome in all { can_follow(choice, outcome.event) }
  claim every later in 0..all.size {
    every earlier in 0..later { all[earlier].event != all[later].event }
  }
}

// Until the buzzer, the event decides who has the ball next, and what they're about to do with it.
pub proof fn ball_goes_to_the_right_team(setup: Setup, from: Position, choice: Choice) {
  require from.choices(setup.timing).has(choice)
  claim every outcome in outcomes(setup, from, choice) {
    outcome.next.seconds == 0
      or restart(from, outcome.event) == some((outcome.next.ball, outcome.next.phase))
  }

  // The harm would be a team that scores and keeps the ball, with no free throw left to take.
  claim every outcome in outcomes(setup, from, choice) {
    if outcome.next.margin != from.margin and outcome.next.ball == from.ball {
      from.phase is :two_free_throws | :three_free_throws
    }
  }
}

pub proof fn actions_take_their_time(setup: Setup, from: Position, choice: Choice) {
  require from.choices(setup.timing).has(choice)
  claim every outcome in outcomes(setup, from, choice) {
    outcome.next.seconds == max(from.seconds - seconds_for(setup, from, outcome.event), 0)
  }
}

// The shot clock is on just when the ball is in play and it would end before the game does.
pub proof fn shot_clock_follows_the_play(setup: Setup, from: Position, choice: Choice) {
  require from.choices(setup.timing).has(choice)
  claim every outcome in outcomes(setup, from, choice) {
    left = shot_clock_after(setup, from, outcome)
    is_off = is_free_throw(outcome.next.phase) or outcome.next.seconds <= left
    if is_off { outcome.next.shot_clock is none } else { outcome.next.shot_clock == some(left) }
  }
}

// The harm would be a team that keeps the ball past its shot clock, or gets time back on it.
pub proof fn nobody_outlasts_the_shot_clock(setup: Setup, from: Position, choice: Choice) {
  require from.choices(setup.timing).has(choice) and not is_free_throw(from.phase)

  // Only a ball that's loose after a miss is in play for any longer.
  claim every outcome in outcomes(setup, from, choice) {
    is_miss = outcome.event is :missed | :offensive_rebound | :defensive_rebound
    loose = if is_miss { setup.timing.rebound } else { 0 }
    from.seconds - outcome.next.seconds - loose <= time_left(from)
  }

  claim every outcome in outcomes(setup, from, choice) {
    next = outcome.next
    next.ball != from.ball
      or outcome.event is :offensive_rebound | :foul_to_give
      or is_free_throw(next.phase)
      or time_left(next) == time_left(from) - (from.seconds - next.seconds)
  }
}

pub proof fn fouls_to_give_are_used_up(setup: Setup, from: Position, choice: Choice) {
  require from.choices(setup.timing).has(choice)

  // Any foul uses up one of the defense's, if it has one, and nothing else changes either team's.
  spec all = outcomes(setup, from, choice)
  spec (us, them) = (from.fouls.us, from.fouls.them)
  spec has_one = if from.ball == :us { them > 0 } else { us > 0 }
  claim every outcome in all {
    used = if choice == :foul and has_one { 1 } else { 0 }
    outcome.next.fouls.us == us - (if from.ball == :them { used } else { 0 })
      and outcome.next.fouls.them == them - (if from.ball == :us { used } else { 0 })
  }

  // A clean foul gives free throws just when the defense has none.
  claim if choice == :foul {
    every outcome in all {
      outcome.event == :fouled_on_three or is_free_throw(outcome.next.phase) == not has_one
    }
  }
}

pub proof fn odds_follow_from_the_rates(setup: Setup, from: Position, choice: Choice) {
  require from.choices(setup.timing).has(choice)

  // Odds are less than one step off, so they're exact wherever they come out even.
  spec (parts, step) = (setup.timing.shot, rounding_step(setup, from, choice))
  claim every outcome in outcomes(setup, from, choice) {
    (outcome.odds * parts - exact_odds(setup, from, choice, outcome.event)).abs() < step * parts
  }

  claim step == 1 or every outcome in outcomes(setup, from, choice) { outcome.odds % 1000 == 0 }

  // The harm would be a shot that could go in, but is rounded down to one that can't.
  claim every outcome in outcomes(setup, from, choice) {
    (outcome.odds == 0) == (exact_odds(setup, from, choice, outcome.event) == 0)
  }

  if choice is :shoot_two | :shoot_three {
    shots_are_rounded(setup, from, choice)
  } else {
    the_rest_are_exact(setup, from, choice)
  }
}

proof fn shots_are_rounded(setup: Setup, from: Position, choice: Choice) {
  require from.choices(setup.timing).has(choice) and choice is :shoot_two | :shoot_three

  spec (parts, step) = (setup.timing.shot, rounding_step(setup, from, choice))
  claim every outcome in outcomes(setup, from, choice) {
    exact = exact_odds(setup, from, choice, outcome.event)
    (outcome.odds * parts - exact).abs() < step * parts
      and (outcome.odds == 0) == (exact == 0)
      and (step == 1 or outcome.odds % 1000 == 0)
  }

  // A shot that isn't hurried is one that gets all of its time.
  spec team = if from.ball == :us { setup.us } else { setup.them }
  spec rate = if choice == :shoot_two { team.two } else { team.three }
  spec basket: Event = if choice == :shoot_two { :made_two } else { :made_three }
  spec makes = rate.units * min(parts, time_left(from))
  spec shoots = 1000 - team.turnover.units
  spec misses = shoots * (1000 * parts - makes)
  prove exact_odds(setup, from, choice, basket) == shoots * makes * 1000
  prove exact_odds(setup, from, choice, :missed) == misses * 1000
  prove exact_odds(setup, from, choice, :offensive_rebound) == misses * team.rebound.units
  prove exact_odds(setup, from, choice, :defensive_rebound) == misses * (1000 - team.rebound.units)

  // The basket comes first and the turnover last. Between them is the miss, or its two rebounds.
  spec all = outcomes(setup, from, choice)
  spec made = all[0].odds
  spec limit = step * parts
  prove all[0].event == basket
  prove 0 <= shoots * makes * 1000 - made * parts < limit
  prove (made == 0) == (shoots * makes == 0)
  prove step == 1 or made % 1000 == 0
  prove all.size is 3 | 4
  prove all[all.size - 1].event == :turnover
    and all[all.size - 1].odds == team.turnover.units * 1_000_000
  if all.size == 3 {
    prove all[1].event == :missed and all[1].odds == shoots * 1_000_000 - made
    prove (all[1].odds == 0) == (misses == 0)
  } else {
    prove all[1].event == :offensive_rebound and all[2].event == :defensive_rebound
    prove all[2].odds == shoots * 1_000_000 - made - all[1].odds
    prove 0 <= all[1].odds * parts - misses * team.rebound.units < limit
    prove (all[1].odds == 0) == (misses * team.rebound.units == 0)
    prove step == 1 or all[1].odds % 1000 == 0
    prove (all[2].odds * parts - misses * (1000 - team.rebound.units)).abs() < limit
    prove (all[2].odds == 0) == (misses * (1000 - team.rebound.units) == 0)
  }
}

proof fn the_rest_are_exact(setup: Setup, from: Position, choice: Choice) {
  require from.choices(setup.timing).has(choice) and choice is not :shoot_two | :shoot_three
  claim every outcome in outcomes(setup, from, choice) {
    outcome.odds == billionths(setup, from, choice, outcome.event)
  }
}

spec fn can_follow(choice: Choice, event: Event) -> Bool {
  is_miss = event is :missed | :offensive_rebound | :defensive_rebound
  match choice {
    :defend => event == :no_foul
    :foul => event is :fouled | :foul_to_give | :fouled_on_three
    :run_clock => event == :clock_run_down
    :shoot_two => is_miss or event is :made_two | :turnover
    :shoot_three => is_miss or event is :made_three | :turnover
    :try_to_make | :miss_on_purpose => is_miss or event == :made_free_throw
  }
}

// How play goes on after an event. It's none for a miss that nobody has time to rebound.
spec fn restart(from: Position, event: Event) -> (Side, Phase)? {
  offense = from.ball
  defense: Side = if from.ball == :us { :them } else { :us }
  match event {
    :no_foul if from.phase == :defense => (offense, :offense)
    :no_foul => (offense, :must_shoot)
    :clock_run_down => (offense, :late_defense)
    :fouled => (offense, :two_free_throws)
    :fouled_on_three => (offense, :three_free_throws)
    :made_free_throw | :missed if from.phase == :three_free_throws => (offense, :two_free_throws)
    :made_free_throw | :missed if from.phase == :two_free_throws => (offense, :one_free_throw)
    :missed => none
    :offensive_rebound | :foul_to_give => (offense, :defense)
    :made_two | :made_three | :made_free_throw | :defensive_rebound | :turnover =>
      (defense, :defense)
  }
}

spec fn seconds_for(setup: Setup, from: Position, event: Event) -> Int {
  timing = setup.timing
  match event {
    :no_foul | :made_free_throw => 0
    :fouled | :foul_to_give | :fouled_on_three => min(timing.foul, timing.shot)
    :clock_run_down if lead(from) > 0 and from.seconds == time_left(from) => from.seconds
    :clock_run_down => time_left(from) - timing.shot
    :made_two | :made_three | :turnover => min(timing.shot, time_left(from))
    :missed | :offensive_rebound | :defensive_rebound => match from.phase {
      :two_free_throws | :three_free_throws => 0
      :one_free_throw => timing.rebound
      else => min(timing.shot, time_left(from)) + timing.rebound
    }
  }
}

spec fn shot_clock_after(setup: Setup, from: Position, outcome: Outcome) -> Int {
  if outcome.next.ball != from.ball { return setup.timing.shot_clock }
  reset = min(setup.timing.reset, setup.timing.shot_clock)
  if outcome.event == :offensive_rebound { return reset }
  left = (from.shot_clock else from.seconds) - seconds_for(setup, from, outcome.event)
  if outcome.event == :foul_to_give { max(left, reset) } else { left }
}

// In billionths. It's a millionth for a shot whose three rates are whole.
spec fn rounding_step(setup: Setup, from: Position, choice: Choice) -> Int {
  if choice is not :shoot_two | :shoot_three { return 1 }
  team = if from.ball == :us { setup.us } else { setup.them }
  makes = if choice == :shoot_two { team.two } else { team.three }
  if makes % 1 == 0 and team.turnover % 1 == 0 and team.rebound % 1 == 0 { 1000 } else { 1 }
}

// A shot with part of the time that it needs keeps that part of its odds, and the rest go to the
// miss. So that nothing is rounded, a billionth has as many parts as a shot takes seconds.
spec fn exact_odds(setup: Setup, from: Position, choice: Choice, event: Event) -> Int {
  (left, needed) = (time_left(from), setup.timing.shot)
  usual = billionths(setup, from, choice, event)
  if choice is not :shoot_two | :shoot_three or left >= needed { return usual * needed }
  team = if from.ball == :us { setup.us } else { setup.them }
  makes = (if choice == :shoot_two { team.two.units } else { team.three.units }) * left
  (shoots, misses) = (1000 - team.turnover.units, 1000 * needed - makes)
  match event {
    :made_two | :made_three => shoots * makes * 1000
    :missed => shoots * misses * 1000
    :offensive_rebound => shoots * misses * team.rebound.units
    :defensive_rebound => shoots * misses * (1000 - team.rebound.units)
    else => usual * needed
  }
}

// With no hurry, each event's odds are the product of three percentages, in tenths.
spec fn billionths(setup: Setup, from: Position, choice: Choice, event: Event) -> Int {
  (offense, defense) = if from.ball == :us {
    (setup.us, setup.them)
  } else {
    (setup.them, setup.us)
  }

  late = if lead(from) < 0 { defense.late_foul.units } else { 0 }
  at_line = choice is :try_to_make | :miss_on_purpose
  shoots = if at_line { 1000 } else { 1000 - offense.turnover.units }
  rebounds = if at_line { offense.free_throw_rebound.units } else { offense.rebound.units }
  makes = match choice {
    :shoot_two => offense.two.units
    :shoot_three => offense.three.units
    :try_to_make => offense.free_throw.units
    else => 0
  }

  match event {
    :no_foul | :clock_run_down => 1000 * 1000 * 1000
    :fouled | :foul_to_give => (1000 - late) * 1000 * 1000
    :fouled_on_three => late * 1000 * 1000
    :turnover => offense.turnover.units * 1000 * 1000
    :made_two | :made_three | :made_free_throw => shoots * makes * 1000
    :missed => shoots * (1000 - makes) * 1000
    :offensive_rebound => shoots * (1000 - makes) * rebounds
    :defensive_rebound => shoots * (1000 - makes) * (1000 - rebounds)
  }
}

// Of the team with the ball.
spec fn lead(position: Position) -> Int {
  if position.ball == :us { position.margin } else { -position.margin }
}

// On whichever clock is lower.
spec fn time_left(position: Position) -> Int {
  if position.shot_clock is some(left) and left < position.seconds {
    left
  } else {
    position.seconds
  }
}

spec fn is_free_throw(phase: Phase) -> Bool {
  phase is :one_free_throw | :two_free_throws | :three_free_throws
}
