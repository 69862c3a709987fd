// Reasons backward from the buzzer, so that each position is worked out from later ones.
import ./model {
  Chance, best_of, certain, holding_wins, true_chance, true_chance_after, weighted_sum,
}
import ./play { outcomes, sure }
import ./position { Choice, Margin, Phase, Position, Seconds, max_seconds, safe_lead }
import ./setup { Setup, Side }

const widest_margin = safe_lead + 2
const margins = 2 * widest_margin + 1
const positions_in_a_stage = 2 * margins

pub data Option { choice: Choice, chance: Chance }

// Our chance in every position that has up to `seconds` left.
pub type Solution {
  pub readonly setup: Setup,
  pub readonly seconds: Seconds,
  chances: List<Chance>,
}
  claim @chances.size == slots_for(@seconds)
  claim is_right(@setup, @chances)

spec fn is_right(setup: Setup, chances: [Chance]) -> Bool {
  every position: Position {
    if slot(position) < chances.size { chances[slot(position)] == true_chance(setup, position) }
  }
}

pub fn solve(setup: Setup, seconds: Seconds) -> Solution {
  claim result.setup == setup and result.seconds == seconds
  claim never panics
  claim terminates

  var chances = List<Chance>()
  for next in 0..slots_for(seconds) {
    // Each chance is worked out from those before it in the list, which are already right.
    invariant chances.size == next and is_right(setup, chances)

    chances.push(work_out(setup, chances, position_in(next)))
  }

  Solution { setup, seconds, chances }
}

pub fn Solution.chance(self, position: Position) -> Chance {
  require position.seconds <= @seconds
  claim result == true_chance(@setup, position)

  @chances[slot(position)]
}

// Each choice that the position allows, with our chance after it.
pub fn Solution.options(self, position: Position) -> List<Option> {
  require position.seconds <= @seconds
  claim result.map(it => it.choice) == position.choices(@setup.timing)
  claim every it in result { it.chance == true_chance_after(@setup, position, it.choice) }

  // However the chances are rounded, only a sure thing is called one.
  claim every it in result {
    (it.chance == 0) == always_leaves(@setup, position, it.choice, 0)
      and (it.chance == certain) == always_leaves(@setup, position, it.choice, certain)
  }

  position.choices(@setup.timing)
    .map(choice => Option { choice, chance: weigh(@setup, @chances, position, choice) })
}

// Whether all that can come of a choice leaves us this same chance.
spec fn always_leaves(setup: Setup, position: Position, choice: Choice, chance: Int) -> Bool {
  every outcome in outcomes(setup, position, choice) {
    outcome.odds == 0 or true_chance(setup, outcome.next) == chance
  }
}

// The choice to recommend to whichever team is choosing. It's none once the game is over.
pub fn Solution.best(self, position: Position) -> Option? {
  require position.seconds <= @seconds
  spec choices = position.choices(@setup.timing)
  claim (result is none) == position.is_over()
  claim if result is some(best) {
    choices.has(best.choice)
      and best.chance == true_chance_after(@setup, position, best.choice)
      and best.chance == true_chance(@setup, position)
  }

  // Neither team would have done better by any other choice.
  claim if result is some(best) {
    every choice in choices {
      other = true_chance_after(@setup, position, choice)
      if position.chooser() == :us { other <= best.chance } else { other >= best.chance }
    }
  }

  // An exact tie goes to the choice that's listed first.
  claim if result is some(best) {
    every i, choice in choices {
      true_chance_after(@setup, position, choice) != best.chance
        or choices[..i + 1].has(best.choice)
    }
  }

  // A team that's ahead with the ball, isn't fouled, and can outlast the game clock wins for
  // certain, by running it down.
  spec can_outlast = position.phase == :offense and position.seconds <= @setup.timing.shot_clock
  claim if can_outlast and result is some(best) {
    if position.ball == :us {
      position.margin <= 0 or best == Option { choice: :run_clock, chance: certain }
    } else {
      position.margin >= 0 or best == Option { choice: :run_clock, chance: 0 }
    }
  }

  // Running down the clock is listed first, and nothing can beat a certain win.
  prove if position.can_hold_ball(@setup.timing) and not position.is_over() {
    choices[0] == :run_clock
      and true_chance_after(@setup, position, :run_clock)
        == if position.ball == :us { certain } else { 0 }
  } by {
    // Holding the ball leads straight to the buzzer.
    holding_wins(@setup, position)
  }

  chance = @chance(position)
  @options(position).first_where(it => it.chance == chance)
}

fn work_out(setup: Setup, later: [Chance], position: Position) -> Chance {
  proved require is_right(setup, later) and slot(position) <= later.size
  claim result == true_chance(setup, position)

  if position.is_over() { return final_chance(setup, position.margin) }
  choices = position.choices(setup.timing)
  is_ours = position.chooser() == :us
  var best: Chance = if is_ours { 0 } else { certain }
  for done, choice in choices {
    invariant best == best_of(setup, position, choices[..done])

    chance = weigh(setup, later, position, choice)
    best = if is_ours { max(best, chance) } else { min(best, chance) }
  }

  best
}

fn weigh(setup: Setup, later: [Chance], position: Position, choice: Choice) -> Chance {
  proved require is_right(setup, later) and slot(position) <= later.size
  proved require position.choices(setup.timing).has(choice)
  claim result == true_chance_after(setup, position, choice)
  claim (result == 0) == always_leaves(setup, position, choice, 0)
  claim (result == certain) == always_leaves(setup, position, choice, certain)

  branches = outcomes(setup, position, choice)
  var total = 0
  for done, branch in branches {
    invariant total == weighted_sum(setup, position, branches[..done])
    invariant 0 <= total <= branches[..done].sum(it => it.odds) * certain
    invariant (total == 0)
      == every it in branches[..done] { it.odds == 0 or true_chance(setup, it.next) == 0 }
    invariant (total == branches[..done].sum(it => it.odds) * certain)
      == every it in branches[..done] { it.odds == 0 or true_chance(setup, it.next) == certain }

    total += branch.odds * later[slot(branch.next)]
  }

  // The smallest chance is still a chance, and beats a choice that has none.
  if total == 0 { 0 } else { max(total / sure, 1) }
}

table final_chance(setup: Setup, margin: Margin) -> Chance {
  _ | 0   => setup.overtime * (certain / 100)
  _ | 1.. => certain
  _ | _   => 0
}

// Positions are kept in order of their stage, so all that can follow one comes before it.
fn slot(position: Position) -> Int {
  position.stage() * positions_in_a_stage
    + Int(position.ball) * margins
    + position.margin
    + widest_margin
}

fn slots_for(seconds: Seconds) -> Int { (seconds + 1) * Phase.all.size * positions_in_a_stage }

fn position_in(place: Int) -> Position {
  require 0 <= place < slots_for(max_seconds)
  claim slot(result) == place

  stage = place / positions_in_a_stage
  Position {
    seconds: stage / Phase.all.size,
    phase: Phase.all[stage % Phase.all.size],
    ball: Side.all[place / margins % 2],
    margin: place % margins - widest_margin,
  }
}
