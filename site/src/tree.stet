// The game as a tree, whose branches are made as they're needed.
import ./advice { advise, opening }
import ./model { Chance, average, true_chance, true_chance_after, weighted_sum_is_a_sum }
import ./odds { Odds, sure }
import ./play { Event, Outcome, outcomes }
import ./position { Choice, Position }
import ./rulebook { events_fit_the_choice }
import ./scope { play_stays_in_scope }
import ./setup { Setup }
import ./situation { Situation }
import ./solver { Solution }

// Either a team is about to choose, or it has chosen and luck is about to decide.
pub data Fork { position: Position, chosen: Choice? = none }

pub type Step = chose(Choice) | happened(Event)

pub data Branch {
  step: Step,
  from: Position,
  to: Fork,
  chance: Chance,
  // A team is taken to make its best choice, so that one is sure and the others have no odds.
  odds: Odds,
}

// The position has been solved, and any choice that has been made is on offer.
pub fn Fork.is_in(self, solution: Solution) -> Bool {
  solution.covers(@position)
    and (@chosen is not some(choice) or @position.choices(solution.setup.timing).has(choice))
}

// Our chance at a fork, in the model.
pub spec fn worth(setup: Setup, fork: Fork) -> Int {
  choice = fork.chosen else return true_chance(setup, fork.position)
  true_chance_after(setup, fork.position, choice)
}

// The fork that stands for a position. The tree passes over just two decisions, where a team has
// no say: a free throw that isn't the last, and defending when there's no time to foul.
pub spec fn fork_at(setup: Setup, position: Position) -> Fork {
  if position.is_over() { return Fork { position } }
  can_foul = position.choices(setup.timing).has(:foul)
  match position.phase {
    :two_free_throws | :three_free_throws => Fork { position, chosen: :try_to_make }
    :defense if not can_foul => Fork { position: Position { ..position, phase: :offense } }
    :late_defense if not can_foul => Fork { position: Position { ..position, phase: :must_shoot } }
    else => Fork { position }
  }
}

// The tree begins with our choice, unless their best move is to foul before we can make it,
// however little that gains them.
pub fn root(solution: Solution, situation: Situation) -> Fork {
  require situation.is_in(solution.scope)
  claim never panics
  claim result.is_in(solution)

  spec advice = advise(solution, situation)
  spec here = situation.position(solution.setup.timing)
  spec foul_helps_them = advice.chance() < advice.best.chance
  claim result
    == Fork { position: if foul_helps_them { Position { ..here, phase: :defense } } else { here } }

  claim worth(solution.setup, result) == advice.chance()

  is_fouled = advise(solution, situation).fouled_first is not none
  timing = solution.setup.timing
  Fork { position: if is_fouled { opening(situation, timing) } else { situation.position(timing) } }
}

pub fn branches(solution: Solution, fork: Fork) -> List<Branch> {
  require fork.is_in(solution)
  claim never panics except ["deep recursion"]
  claim terminates
  claim every branch in result { branch.to.is_in(solution) }
  claim result.is_empty() == fork.position.is_over()
  claim fork.position.is_over() or result.sum(it => it.odds) == sure
  claim every branch in result { branch.to.position.seconds <= fork.position.seconds }

  // A box has the model's chance at the place that it leads to.
  spec setup = solution.setup
  spec from = fork.position
  claim every branch in result {
    branch.from == from and branch.chance == worth(setup, branch.to)
  }

  // Where a team chooses, each choice has a box, and the dice always take the recommended one.
  claim if fork.chosen is none {
    result.map(it => it.step) == from.choices(setup.timing).map(choice => Step.chose(choice))
  }

  claim if fork.chosen is none {
    every branch in result { is_box_for_choice(setup, from, branch) }
  }

  claim if fork.chosen is none and solution.best(from) is some(best) {
    every branch in result {
      branch.odds == if branch.step == :chose(best.choice) { sure } else { 0 }
    }
  }

  // Where luck decides, all that can happen has a box, and nothing else does.
  claim if fork.chosen is some(choice) {
    possible = outcomes(setup, from, choice).filter(it => it.odds > 0)
    result.size == possible.size
      and every i, branch in result { is_box_for_outcome(setup, possible[i], branch) }
  }

  // A box's chance is the average of the boxes after it.
  claim from.is_over() or average(result.sum(it => it.odds * it.chance)) == worth(setup, fork)

  match fork.chosen {
    some(choice) => by_luck(solution, fork.position, choice)
    none => by_choice(solution, fork.position)
  }
}

// A step is enough to name its box, which `follow` and the diagram's keys rely on.
pub proof fn steps_differ(solution: Solution, fork: Fork) {
  require fork.is_in(solution)
  claim if branches(solution, fork) returns boxes {
    every later in 0..boxes.size {
      every earlier in 0..later { boxes[earlier].step != boxes[later].step }
    }
  }

  if fork.chosen is some(choice) and fork.position.choices(solution.setup.timing).has(choice) {
    events_fit_the_choice(solution.setup, fork.position, choice)
    possible = outcomes(solution.setup, fork.position, choice).filter(it => it.odds > 0)
    prove every later in 0..possible.size {
      every earlier in 0..later { possible[earlier].event != possible[later].event }
    }
  }
}

pub spec fn is_box_for_choice(setup: Setup, from: Position, branch: Branch) -> Bool {
  :chose(choice) = branch.step else return false
  if not from.choices(setup.timing).has(choice) { return false }
  leads_on = if choice is :defend | :run_clock {
    every outcome in outcomes(setup, from, choice) { branch.to == fork_at(setup, outcome.next) }
  } else {
    branch.to == Fork { position: from, chosen: choice }
  }

  leads_on and branch.chance == true_chance_after(setup, from, choice)
}

pub spec fn is_box_for_outcome(setup: Setup, outcome: Outcome, branch: Branch) -> Bool {
  branch.step == :happened(outcome.event)
    and branch.odds == outcome.odds
    and branch.chance == true_chance(setup, outcome.next)
    and branch.to == fork_at(setup, outcome.next)
}

fn by_choice(solution: Solution, from: Position) -> List<Branch> {
  require solution.covers(from)
  claim every branch in result {
    branch.step is :chose(choice)
      and branch.chance == true_chance_after(solution.setup, from, choice)
  }

  claim every branch in result {
    branch.odds == 0 or branch.chance == true_chance(solution.setup, from)
  }

  best = solution.best(from) else return []
  solution.options(from).map(option => Branch {
    step: :chose(option.choice),
    from,
    to: after_choice(solution, from, option.choice),
    chance: option.chance,
    odds: if option.choice == best.choice { sure } else { 0 },
  })
}

fn by_luck(solution: Solution, from: Position, choice: Choice) -> List<Branch> {
  require solution.covers(from) and from.choices(solution.setup.timing).has(choice)
  spec setup = solution.setup
  claim result.sum(it => it.odds) == sure
  claim average(result.sum(it => it.odds * it.chance)) == true_chance_after(setup, from, choice)

  proof play_stays_in_scope(setup, solution.scope, from, choice)
  proof weighted_sum_is_a_sum(setup, from, outcomes(setup, from, choice))
  outcomes(solution.setup, from, choice).filter(it => it.odds > 0).map(outcome => Branch {
    step: :happened(outcome.event),
    from,
    to: next_fork(solution, outcome.next),
    chance: solution.chance(outcome.next),
    odds: outcome.odds,
  })
}

// Defending and running the clock leave nothing to luck, so they lead straight to the next fork.
fn after_choice(solution: Solution, from: Position, choice: Choice) -> Fork {
  proved require solution.covers(from)
  proved require from.choices(solution.setup.timing).has(choice)
  decreases (from.stage(), 0)
  spec setup = solution.setup
  claim result.position.seconds <= from.seconds and result.is_in(solution)
  claim worth(setup, result) == true_chance_after(setup, from, choice)
  claim if choice is :defend | :run_clock {
    every outcome in outcomes(setup, from, choice) { result == fork_at(setup, outcome.next) }
  } else {
    result == Fork { position: from, chosen: choice }
  }

  if choice is not :defend | :run_clock { return Fork { position: from, chosen: choice } }
  proof play_stays_in_scope(setup, solution.scope, from, choice)
  next_fork(solution, outcomes(solution.setup, from, choice)[0].next)
}

// A choice that's the only one isn't worth a fork of its own.
fn next_fork(solution: Solution, position: Position) -> Fork {
  require solution.covers(position)
  decreases (position.stage(), 1)
  claim result.position.seconds <= position.seconds and result.is_in(solution)
  claim result == fork_at(solution.setup, position)
  claim worth(solution.setup, result) == true_chance(solution.setup, position)

  if position.choices(solution.setup.timing) is [only] {
    // The only choice is the best one, so passing over it changes no chance.
    prove solution.best(position) is some(best)
      and best.choice == only
      and true_chance_after(solution.setup, position, only) == true_chance(solution.setup, position)

    return after_choice(solution, position, only)
  }

  Fork { position }
}

// Takes the steps for as long as they're possible, since a new rate may have ruled one out.
pub fn follow(solution: Solution, start: Fork, steps: [Step]) -> List<Branch> {
  require start.is_in(solution)
  claim never panics except ["deep recursion"]
  claim every branch in result { branch.to.is_in(solution) }
  claim result.size <= steps.size
  claim every i, branch in result {
    branch.step == steps[i] and branches(solution, end_of(start, result[..i])).has(branch)
  }

  claim if steps.get(result.size) is some(next) {
    every branch in branches(solution, end_of(start, result)) { branch.step != next }
  }

  var taken = List<Branch>()
  for step in steps {
    fork = taken.last()?.to else start
    taken.push(branches(solution, fork).first_where(it => it.step == step) else break)
  }

  taken
}

pub spec fn end_of(start: Fork, trail: [Branch]) -> Fork { trail.last()?.to else start }

// Each branch gets a share of the rolls from 0 up to `sure`, in proportion to its odds.
pub fn rolled(branches: [Branch], roll: Odds) -> Branch? {
  claim if result is some(branch) { branches.has(branch) and branch.odds > 0 }
  claim if result is none { roll >= branches.sum(it => it.odds) }
  claim every i, branch in branches {
    before = branches[..i].sum(it => it.odds)
    if before <= roll < before + branch.odds { result == branch }
  }

  var passed = 0
  for branch in branches {
    passed += branch.odds
    if roll < passed { return branch }
  }

  none
}
