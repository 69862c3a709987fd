// The positions that a game can come to from the scoreboard. Few readings of the shot clock can
// come up, and solving just those is what keeps the page quick.
import ./play { outcomes }
import ./position { Choice, Position, Seconds }
import ./setup { Setup, ShotClockLeft, Timing }

// Every game that starts with up to `seconds` left, and with this shot clock, which is none if
// full.
pub data Scope { seconds: Seconds, shot_clock: ShotClockLeft? = none }

pub fn Scope.has(self, timing: Timing, position: Position) -> Bool {
  if position.seconds > @seconds { return false }
  match position.phase {
    :defense | :offense => reads(position, timing.shot_clock)
      or reads(position, timing.counted(@shot_clock))
      or reads(position, timing.counted(timing.reset))
    :late_defense | :must_shoot => reads(position, timing.shot)
    :one_free_throw | :two_free_throws | :three_free_throws => position.shot_clock is none
  }
}

// Whether the position's shot clock is the one that this many seconds on it would give.
fn reads(position: Position, left: Int) -> Bool {
  if left < position.seconds {
    position.shot_clock == some(left)
  } else {
    position.shot_clock is none
  }
}

pub proof fn play_stays_in_scope(setup: Setup, scope: Scope, from: Position, choice: Choice) {
  require scope.has(setup.timing, from) and from.choices(setup.timing).has(choice)
  claim every outcome in outcomes(setup, from, choice) { scope.has(setup.timing, outcome.next) }
}
