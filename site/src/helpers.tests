// What several files' tests of the rules share.
import ./model { Chance }
import ./position { Phase, Position }
import ./setup { Setup, ShotClockLeft, Side }

pub fn at(
  seconds: Int,
  margin: Int,
  ball: Side,
  phase: Phase,
  shot_clock: ShotClockLeft? = none,
) -> Position {
  Position { seconds, margin, ball, phase, shot_clock }
}

pub fn is_close(chance: Chance, expected: F64, within: F64) -> Bool {
  (F64(chance) / 1e9 - expected).abs() < within
}

// How far a chance may be from the plain model's. Rounding down at each step costs a few billionths
// in all, and a hurried shot under a millionth. The buzzer can hurry one shot, and the shot clock a
// second if it starts with too little time.
pub fn rounding_allowance(setup: Setup, position: Position) -> F64 {
  if position.shot_clock is some(left) and left < setup.timing.shot { 2e-6 } else { 1e-6 }
}
