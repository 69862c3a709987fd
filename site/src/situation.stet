// The question that an analyst asks: a score, a clock, and a decision that's ours to make.
import ./position { Fouls, Phase, Position, max_seconds, shot_clock_if_on }
import ./scope { Scope }
import ./setup { ShotClockLeft, Side, Timing }

pub const max_margin = 12

pub type Lead = Int where -max_margin <= it <= max_margin
pub type TimeLeft = Int where 1 <= it <= max_seconds

pub table Turn | label: Str            | ball: Side | phase: Phase {
  theirs       | "Their ball"          | :them      | :defense
  ours         | "Our ball"            | :us        | :offense
  line         | "Our last free throw" | :us        | :one_free_throw
}

pub data Situation {
  margin: Lead = 3,
  seconds: TimeLeft = 20,
  turn: Turn = :theirs,
  // It's as it was entered, and none means full.
  shot_clock: ShotClockLeft? = none,
  fouls: Fouls = Fouls {},
}

// What has to be solved to answer it.
pub fn Situation.scope(self) -> Scope {
  Scope { seconds: @seconds, shot_clock: @shot_clock, fouls: @fouls }
}

pub fn Situation.is_in(self, scope: Scope) -> Bool {
  @seconds <= scope.seconds and @shot_clock == scope.shot_clock and @fouls == scope.fouls
}

pub fn Situation.position(self, timing: Timing) -> Position {
  claim result.chooser() == :us and not result.is_over()
  claim result.margin == @margin and result.seconds == @seconds and result.fouls == @fouls
  claim match @turn {
    :theirs => result.ball == :them and result.phase == :defense
    :ours => result.ball == :us and result.phase == :offense
    :line => result.ball == :us and result.phase == :one_free_throw
  }

  // A reading counts as no more than the shot clock's length, and plays no part at the line.
  spec left = if @shot_clock is some(read) and read < timing.shot_clock {
    read
  } else {
    timing.shot_clock
  }

  claim result.shot_clock == if @turn != :line and left < @seconds { some(left) } else { none }

  Position {
    seconds: @seconds,
    margin: @margin,
    ball: @turn.ball,
    phase: @turn.phase,
    shot_clock: shot_clock_if_on(timing.counted(@shot_clock), @seconds, @turn.phase),
    fouls: @fouls,
  }
}
