// The positions that a game can come to from the scoreboard. Few readings of the shot clock can
// come up, and solving just those is what keeps the page quick.
import ./play { outcomes }
import ./position { Choice, Fouls, Position, Seconds }
import ./setup { Setup, ShotClockLeft, Timing }

// Every game that starts with up to `seconds` left, with this shot clock and these fouls to give.
pub data Scope {
  seconds: Seconds,
  // None means full.
  shot_clock: ShotClockLeft? = none,
  fouls: Fouls = Fouls {},
}

pub fn Scope.has(self, timing: Timing, position: Position) -> Bool {
  if position.seconds > @seconds { return false }
  if position.fouls.us > @fouls.us or position.fouls.them > @fouls.them { return false }
  defense = position.ball.other()
  given = @fouls.of(defense) - position.fouls.of(defense)
  match position.phase {
    :defense | :offense => reads(position, timing.counted(timing.reset))
      or follows(position, timing, timing.shot_clock, given)
      or follows(position, timing, timing.counted(@shot_clock), given)
    :late_defense | :must_shoot => reads(position, timing.shot)
    :one_free_throw | :two_free_throws | :three_free_throws => position.shot_clock is none
  }
}

// A possession starts with `left` on the shot clock, and each foul that's given takes its time off.
fn follows(position: Position, timing: Timing, left: Int, given: Int) -> Bool {
  reads(position, left)
    or (given >= 1 and reads(position, left - timing.time_to_foul()))
    or (given >= 2 and reads(position, left - 2 * timing.time_to_foul()))
}

// Whether the position's shot clock is the one that this many seconds on it would give.
fn reads(position: Position, left: Int) -> Bool {
  if left < position.seconds {
    position.shot_clock == some(left)
  } else {
    position.shot_clock is none
  }
}

pub proof fn play_stays_in_scope(setup: Setup, scope: Scope, from: Position, choice: Choice) {
  require scope.has(setup.timing, from) and from.choices(setup.timing).has(choice)
  claim every outcome in outcomes(setup, from, choice) { scope.has(setup.timing, outcome.next) }
}
