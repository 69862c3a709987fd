// The question that an analyst asks: a score, a clock, and a decision that's ours to make.
import ./position { Phase, Position, max_seconds }
import ./setup { Side }

pub const max_margin = 12

pub type Lead = Int where -max_margin <= it <= max_margin
pub type TimeLeft = Int where 1 <= it <= max_seconds

pub table Turn | label: Str            | ball: Side | phase: Phase {
  theirs       | "Their ball"          | :them      | :defense
  ours         | "Our ball"            | :us        | :offense
  line         | "Our last free throw" | :us        | :one_free_throw
}

pub data Situation { margin: Lead = 3, seconds: TimeLeft = 20, turn: Turn = :theirs }

pub fn Situation.position(self) -> Position {
  claim result.chooser() == :us and not result.is_over()
  claim result.margin == @margin and result.seconds == @seconds
  claim match @turn {
    :theirs => result.ball == :them and result.phase == :defense
    :ours => result.ball == :us and result.phase == :offense
    :line => result.ball == :us and result.phase == :one_free_throw
  }

  Position { seconds: @seconds, margin: @margin, ball: @turn.ball, phase: @turn.phase }
}
