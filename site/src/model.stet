// What "the chance of winning" means. These definitions are never run. They're what the solver
// is proved to agree with.
import ./odds { sure }
import ./play { Outcome, outcomes }
import ./position { Choice, Position }
import ./setup { Setup }

// A chance of winning is counted in billionths, as odds are, and is always ours.
pub const certain = sure
pub const percentage_point = certain / 100

pub type Chance = Int where 0 <= it <= certain

// Our chance if both teams choose as well as they can from here on.
pub spec fn true_chance(setup: Setup, position: Position) -> Int {
  decreases (position.stage(), 3, 0)

  if not position.is_over() {
    return best_of(setup, position, position.choices(setup.timing))
  }

  if position.margin == 0 { return setup.overtime.units * certain / 1000 }
  if position.margin > 0 { certain } else { 0 }
}

// We take the highest of our chances, and they take the lowest.
pub spec fn best_of(setup: Setup, position: Position, choices: [Choice]) -> Int {
  decreases (position.stage(), 2, choices.size)

  last = choices.last() else return if position.chooser() == :us { 0 } else { certain }
  chance = true_chance_after(setup, position, last)
  others = best_of(setup, position, choices[..choices.size - 1])
  if position.chooser() == :us { max(chance, others) } else { min(chance, others) }
}

// The average over all that can come of a choice.
pub spec fn true_chance_after(setup: Setup, position: Position, choice: Choice) -> Int {
  decreases (position.stage(), 1, 0)

  if not position.choices(setup.timing).has(choice) { return 0 }
  average(weighted_sum(setup, position, outcomes(setup, position, choice)))
}

// Of chances that have been weighted by their odds. It's rounded down to a billionth, but never to
// none.
pub spec fn average(weighted: Int) -> Int {
  if 0 < weighted < sure { 1 } else { weighted / sure }
}

pub spec fn weighted_sum(setup: Setup, position: Position, branches: [Outcome]) -> Int {
  require every branch in branches { branch.next.stage() < position.stage() }
  decreases (position.stage(), 0, branches.size)

  last = branches.last() else return 0
  others = weighted_sum(setup, position, branches[..branches.size - 1])
  others + last.odds * true_chance(setup, last.next)
}

// Lemmas, for the proofs in other files.

// Defending takes no time and no luck, so it's worth what the offense then makes of the ball.
pub proof fn defending_hands_over(setup: Setup, position: Position) {
  require position.phase == :defense and not position.is_over()
  require position.shot_clock is not some(left) or left < position.seconds

  spec defended = Position { ..position, phase: :offense }
  claim true_chance_after(setup, position, :defend) == true_chance(setup, defended)

  // It has just one outcome, so there's nothing to round.
  prove outcomes(setup, position, :defend)
    == [Outcome { event: :no_foul, odds: sure, next: defended }]
}

// Holding the ball leads straight to the buzzer, with the same score.
pub proof fn holding_wins(setup: Setup, position: Position) {
  require position.can_hold_ball() and not position.is_over()
  claim true_chance_after(setup, position, :run_clock)
    == if position.ball == :us { certain } else { 0 }
}

// The prover knows more about `sum` than about a recursion, and an outcome with no odds adds
// nothing.
pub proof fn weighted_sum_is_a_sum(setup: Setup, position: Position, branches: [Outcome]) {
  require every branch in branches { branch.next.stage() < position.stage() }
  claim weighted_sum(setup, position, branches)
    == branches.filter(it => it.odds > 0).sum(it => it.odds * true_chance(setup, it.next))

  if branches.size > 0 {
    weighted_sum_is_a_sum(setup, position, branches[..branches.size - 1])
  }
}
