// Turns percentages into odds, and rounds those that don't come out even.
import ./number { is_whole }
import ./setup { Percent, PlaySeconds }

// Odds are counted in billionths. A percentage's units are tenths of a point, or thousandths, so
// the product of two is in millionths, and the product of three is exact as it is.
pub const sure = 1_000_000_000
pub const millionth = sure / 1_000_000
const thousandth = sure / 1000

// 100%, in a percentage's units.
const full_rate = 1000

pub type Odds = Int where 0 <= it <= sure

pub fn odds_of(rate: Percent) -> Odds { rate.units * thousandth }

pub fn odds_of_both(one: Percent, other: Percent) -> Odds { one.units * other.units * millionth }

// The odds of a basket, and of a miss that the offense rebounds. A shot that gets only part of the
// time that it needs keeps that part of its rate. One is rounded down and the other up, so that
// what's left for the defense is no further off than they are.
pub fn made_and_kept(
  gets_shot: Percent,
  rate: Percent,
  rebound: Percent,
  taken: Int,
  needed: PlaySeconds,
) -> (Odds, Odds) {
  require 1 <= taken <= needed

  // Each is less than a step off, and rounding makes no outcome possible or impossible.
  spec exact = exact_shot(gets_shot, rate, rebound, taken, needed)
  spec lost = odds_of(gets_shot) - result.0 - result.1
  claim 0 <= exact.made - result.0 * needed < exact.step and (result.0 == 0) == (exact.made == 0)
  claim 0 <= result.1 * needed - exact.kept < exact.step and (result.1 == 0) == (exact.kept == 0)
  claim lost >= 0 and (lost == 0) == (exact.lost == 0)
  claim not exact.has_whole_rates or (result.0 % millionth == 0 and result.1 % millionth == 0)
  claim never panics

  proof defense_has_room_for_rounding(gets_shot, rate, rebound, taken, needed)

  makes = rate.units * taken
  misses = full_rate * needed - makes
  made = gets_shot.units * makes * millionth / needed
  kept = (gets_shot.units * misses * rebound.units).ceil_div(needed)

  // Whole rates are rounded to a millionth, so that links that have been sent keep their answers.
  if is_whole(gets_shot) and is_whole(rate) and is_whole(rebound) {
    return (made / millionth * millionth, kept.ceil_div(millionth) * millionth)
  }

  (made, kept)
}

// The rest is for the claims above, and is never run.

// A shot's odds before rounding, and the step that they're rounded to. So that they're whole, a
// billionth has as many parts as the shot needs seconds. A miss is kept by the offense, or lost.
spec data ExactShot { made: Int, kept: Int, lost: Int, step: Int, has_whole_rates: Bool }

spec fn exact_shot(
  gets_shot: Percent,
  rate: Percent,
  rebound: Percent,
  taken: Int,
  needed: PlaySeconds,
) -> ExactShot {
  has_whole_rates = is_whole(gets_shot) and is_whole(rate) and is_whole(rebound)
  misses = gets_shot.units * (full_rate * needed - rate.units * taken)
  ExactShot {
    made: gets_shot.units * (rate.units * taken) * millionth,
    kept: misses * rebound.units,
    lost: misses * (full_rate - rebound.units),
    step: if has_whole_rates { millionth * needed } else { needed },
    has_whole_rates,
  }
}

// Rounding can't use up the defense's share, since that's nothing or else at least a step.
proof fn defense_has_room_for_rounding(
  gets_shot: Percent,
  rate: Percent,
  rebound: Percent,
  taken: Int,
  needed: PlaySeconds,
) {
  require 1 <= taken <= needed

  spec exact = exact_shot(gets_shot, rate, rebound, taken, needed)
  spec rest = odds_of(gets_shot) - exact.made / needed - exact.kept.ceil_div(needed)
  claim exact.made + exact.kept + exact.lost == odds_of(gets_shot) * needed
  claim if exact.lost == 0 { rest == 0 } else { exact.lost >= exact.step }

  // A hurry loses a whole second's share of the shots, and with no hurry the seconds factor out.
  spec miss_rate = full_rate * needed - rate.units * taken
  spec misses = gets_shot.units * miss_rate
  prove if taken < needed {
    miss_rate >= full_rate
  } else {
    miss_rate == (full_rate - rate.units) * needed
  }

  // A rate that isn't zero is at least a tenth, or ten tenths if it's whole.
  prove misses == 0 or misses >= needed
  prove exact.lost == 0 or exact.lost >= misses
  if exact.has_whole_rates {
    prove miss_rate == 0 or miss_rate >= 10 * needed
    prove misses == 0 or misses >= 10 * miss_rate
    prove exact.lost == 0 or exact.lost >= 10 * misses
  }
}
