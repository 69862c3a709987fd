// The game as a tree, whose branches are made as they're needed.
import ./advice { advise, opening }
import ./model { Chance, true_chance, true_chance_after }
import ./play { Event, Odds, outcomes, sure }
import ./position { Choice, Position }
import ./situation { Situation }
import ./solver { Solution }

// Either a team is about to choose, or it has chosen and luck is about to decide.
pub data Fork { position: Position, chosen: Choice? = none }

pub type Step = chose(Choice) | happened(Event)

pub data Branch {
  step: Step,
  from: Position,
  to: Fork,
  chance: Chance,
  // A team is taken to make its best choice, so that one is sure and the others have no odds.
  odds: Odds,
}

// The tree begins with our choice, unless their best move is to foul before we can make it.
pub fn root(solution: Solution, situation: Situation) -> Fork {
  is_fouled = advise(solution, situation).expects_foul()
  Fork { position: if is_fouled { opening(situation) } else { situation.position() } }
}

pub fn branches(solution: Solution, fork: Fork) -> List<Branch> {
  claim result.is_empty() == fork.position.is_over()
  claim fork.position.is_over() or result.sum(it => it.odds) == sure
  claim every branch in result { branch.to.position.seconds <= fork.position.seconds }

  match fork.chosen {
    some(choice) => by_luck(solution, fork.position, choice)
    none => by_choice(solution, fork.position)
  }
}

fn by_choice(solution: Solution, from: Position) -> List<Branch> {
  claim every branch in result {
    branch.step is :chose(choice)
      and branch.chance == true_chance_after(solution.setup, from, choice)
  }

  claim every branch in result {
    branch.odds == 0 or branch.chance == true_chance(solution.setup, from)
  }

  best = solution.best(from) else return []
  solution.options(from).map(option => Branch {
    step: :chose(option.choice),
    from,
    to: after_choice(solution, from, option.choice),
    chance: option.chance,
    odds: if option.choice == best.choice { sure } else { 0 },
  })
}

fn by_luck(solution: Solution, from: Position, choice: Choice) -> List<Branch> {
  outcomes(solution.setup, from, choice).filter(it => it.odds > 0).map(outcome => Branch {
    step: :happened(outcome.event),
    from,
    to: next_fork(solution, outcome.next),
    chance: solution.chance(outcome.next),
    odds: outcome.odds,
  })
}

// Defending and running the clock leave nothing to luck, so they lead straight to the next fork.
fn after_choice(solution: Solution, from: Position, choice: Choice) -> Fork {
  claim result.position.seconds <= from.seconds

  if choice is not :defend | :run_clock { return Fork { position: from, chosen: choice } }
  next_fork(solution, outcomes(solution.setup, from, choice)[0].next)
}

// A choice that's the only one isn't worth a fork of its own.
fn next_fork(solution: Solution, position: Position) -> Fork {
  claim result.position.seconds <= position.seconds

  if position.choices(solution.setup.timing) is [only] {
    return after_choice(solution, position, only)
  }

  Fork { position }
}

// Takes the steps for as long as they're possible, since a new rate may have ruled one out.
pub fn follow(solution: Solution, start: Fork, steps: [Step]) -> List<Branch> {
  var taken = List<Branch>()
  for step in steps {
    fork = taken.last()?.to else start
    taken.push(branches(solution, fork).first_where(it => it.step == step) else break)
  }

  taken
}

// Each branch gets a share of the rolls from 0 up to `sure`, in proportion to its odds.
pub fn rolled(branches: [Branch], roll: Odds) -> Branch? {
  claim if result is some(branch) { branches.has(branch) and branch.odds > 0 }
  claim if result is none { roll >= branches.sum(it => it.odds) }

  var passed = 0
  for branch in branches {
    passed += branch.odds
    if roll < passed { return branch }
  }

  none
}
