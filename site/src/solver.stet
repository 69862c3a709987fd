// Reasons backward from the buzzer, so that each position is worked out from later ones.
import ./model {
  Chance, best_of, certain, holding_wins, true_chance, true_chance_after, weighted_sum,
}
import ./odds { millionth, odds_of, sure }
import ./play { outcomes }
import ./position { Choice, Fouls, Margin, Phase, Position, max_fouls, max_seconds, safe_lead }
import ./scope { Scope, play_stays_in_scope }
import ./setup { Setup, ShotClockLeft, Side }

const widest_margin = safe_lead + 2
const margins = 2 * widest_margin + 1

// The shot clock is off, or else it's below the game clock.
const readings = max_seconds
const rows_in_a_stage = 2 * readings
const rows_in_a_second = Phase.all.size * rows_in_a_stage

// A layer has all the rows in which the teams have the same fouls to give.
const rows_in_a_layer = (max_seconds + 1) * rows_in_a_second
const foul_counts = max_fouls + 1

// Chances times their odds in millionths.
type Weighted = Int where 0 <= it <= sure / millionth * certain

pub data Option { choice: Choice, chance: Chance }

// Positions that differ only in their margin share a row. The rows' chances are kept end to end,
// and a row that's out of scope has none.
data Rows { starts: List<Size> = [], chances: List<Chance> = [] }

// Our chance in every position of a scope.
pub type Solution { pub readonly setup: Setup, pub readonly scope: Scope, rows: Rows }
  claim @rows.starts.size == rows_for(@scope)
  claim is_right(@setup, @scope, @rows)

spec fn is_right(setup: Setup, scope: Scope, rows: Rows) -> Bool {
  every position: Position {
    if scope.has(setup.timing, position) and row_of(position) < rows.starts.size {
      place = rows.starts[row_of(position)] + position.margin + widest_margin
      place < rows.chances.size and rows.chances[place] == true_chance(setup, position)
    }
  }
}

pub fn solve(setup: Setup, scope: Scope) -> Solution {
  claim result.setup == setup and result.scope == scope
  claim never panics
  claim terminates

  var rows = Rows {}
  for next in 0..rows_for(scope) {
    // Each row is worked out from those before it, which are already right.
    invariant rows.starts.size == next and is_right(setup, scope, rows)

    (start, tied) = (rows.chances.size, tie_in(next))
    if scope.has(setup.timing, tied) {
      row = List.filled_by(margins, place => {
        work_out(setup, scope, rows, Position { ..tied, margin: place - widest_margin })
      })

      rows.chances.append(row)
    }

    rows.starts.push(start)
  }

  Solution { setup, scope, rows }
}

pub fn Solution.covers(self, position: Position) -> Bool { @scope.has(@setup.timing, position) }

pub fn Solution.chance(self, position: Position) -> Chance {
  require @covers(position)
  claim result == true_chance(@setup, position)
  claim never panics

  look_up(@rows, position)
}

// Each choice that the position allows, with our chance after it.
pub fn Solution.options(self, position: Position) -> List<Option> {
  require @covers(position)
  claim never panics
  claim result.map(it => it.choice) == position.choices(@setup.timing)
  claim every it in result { it.chance == true_chance_after(@setup, position, it.choice) }

  // However the chances are rounded, only a sure thing is called one.
  claim every it in result {
    (it.chance == 0) == always_leaves(@setup, position, it.choice, 0)
      and (it.chance == certain) == always_leaves(@setup, position, it.choice, certain)
  }

  position.choices(@setup.timing)
    .map(choice => Option { choice, chance: weigh(@setup, @scope, @rows, position, choice) })
}

// Whether all that can come of a choice leaves us this same chance.
spec fn always_leaves(setup: Setup, position: Position, choice: Choice, chance: Int) -> Bool {
  every outcome in outcomes(setup, position, choice) {
    outcome.odds == 0 or true_chance(setup, outcome.next) == chance
  }
}

// The choice to recommend to whichever team is choosing. It's none once the game is over.
pub fn Solution.best(self, position: Position) -> Option? {
  require @covers(position)
  spec choices = position.choices(@setup.timing)
  claim never panics
  claim (result is none) == position.is_over()
  claim if result is some(best) {
    choices.has(best.choice)
      and best.chance == true_chance_after(@setup, position, best.choice)
      and best.chance == true_chance(@setup, position)
  }

  // Neither team would have done better by any other choice.
  claim if result is some(best) {
    every choice in choices {
      other = true_chance_after(@setup, position, choice)
      if position.chooser() == :us { other <= best.chance } else { other >= best.chance }
    }
  }

  // An exact tie goes to the choice that's listed first.
  claim if result is some(best) {
    every i, choice in choices {
      true_chance_after(@setup, position, choice) != best.chance
        or choices[..i + 1].has(best.choice)
    }
  }

  // A team that's ahead with the ball, isn't fouled, and can outlast the game clock wins for
  // certain, by running it down.
  spec can_outlast = position.phase == :offense and position.shot_clock is none
  claim if can_outlast and result is some(best) {
    if position.ball == :us {
      position.margin <= 0 or best == Option { choice: :run_clock, chance: certain }
    } else {
      position.margin >= 0 or best == Option { choice: :run_clock, chance: 0 }
    }
  }

  // Running down the clock is listed first, and nothing can beat a certain win.
  prove if position.can_hold_ball() and not position.is_over() {
    choices[0] == :run_clock
      and true_chance_after(@setup, position, :run_clock)
        == if position.ball == :us { certain } else { 0 }
  } by {
    // Holding the ball leads straight to the buzzer.
    holding_wins(@setup, position)
  }

  chance = @chance(position)
  @options(position).first_where(it => it.chance == chance)
}

fn work_out(setup: Setup, scope: Scope, later: Rows, position: Position) -> Chance {
  proved require is_right(setup, scope, later)
  proved require scope.has(setup.timing, position) and row_of(position) <= later.starts.size
  claim result == true_chance(setup, position)
  claim never panics

  if position.is_over() { return final_chance(setup, position.margin) }
  choices = position.choices(setup.timing)
  is_ours = position.chooser() == :us
  var best: Chance = if is_ours { 0 } else { certain }
  for done, choice in choices {
    invariant best == best_of(setup, position, choices[..done])

    chance = weigh(setup, scope, later, position, choice)
    best = if is_ours { max(best, chance) } else { min(best, chance) }
  }

  best
}

fn weigh(setup: Setup, scope: Scope, later: Rows, position: Position, choice: Choice) -> Chance {
  proved require is_right(setup, scope, later)
  proved require scope.has(setup.timing, position) and row_of(position) <= later.starts.size
  proved require position.choices(setup.timing).has(choice)
  claim result == true_chance_after(setup, position, choice)
  claim (result == 0) == always_leaves(setup, position, choice, 0)
  claim (result == certain) == always_leaves(setup, position, choice, certain)
  claim never panics

  proof play_stays_in_scope(setup, scope, position, choice)
  branches = outcomes(setup, position, choice)

  // Odds times a chance can pass 2^53, where a browser's arithmetic is slow. So the odds' whole
  // millionths and the rest of them are weighed apart.
  var coarse: Weighted = 0, fine: Weighted = 0
  for done, branch in branches {
    // Each branch adds less than a millionth of odds to `fine`, so that stays within its type.
    invariant fine <= done * millionth * certain
    invariant coarse * millionth + fine == weighted_sum(setup, position, branches[..done])
    invariant coarse * millionth + fine <= branches[..done].sum(it => it.odds) * certain
    invariant (coarse + fine == 0)
      == every it in branches[..done] { it.odds == 0 or true_chance(setup, it.next) == 0 }
    invariant (coarse * millionth + fine == branches[..done].sum(it => it.odds) * certain)
      == every it in branches[..done] { it.odds == 0 or true_chance(setup, it.next) == certain }

    chance = look_up(later, branch.next)
    coarse += branch.odds / millionth * chance
    fine += branch.odds % millionth * chance
  }

  // The smallest chance is still a chance, and beats a choice that has none.
  if coarse + fine == 0 { return 0 }
  max((coarse + fine / millionth) / (sure / millionth), 1)
}

table final_chance(setup: Setup, margin: Margin) -> Chance {
  _ | 0   => odds_of(setup.overtime)
  _ | 1.. => certain
  _ | _   => 0
}

fn look_up(rows: Rows, position: Position) -> Chance {
  rows.chances[rows.starts[row_of(position)] + position.margin + widest_margin]
}

// Rows are kept in order of their fouls and then their stage. Both only go down, so all that can
// follow a position comes before it.
fn row_of(position: Position) -> Int {
  layer(position.fouls) * rows_in_a_layer
    + position.stage() * rows_in_a_stage
    + Int(position.ball) * readings
    + (position.shot_clock else 0)
}

fn layer(fouls: Fouls) -> Int { fouls.us * foul_counts + fouls.them }

fn rows_for(scope: Scope) -> Int {
  layer(scope.fouls) * rows_in_a_layer + (scope.seconds + 1) * rows_in_a_second
}

// The row's position in which the game is tied.
fn tie_in(row: Int) -> Position {
  require 0 <= row < foul_counts * foul_counts * rows_in_a_layer
  claim row_of(result) == row

  fouls = row / rows_in_a_layer
  stage = row % rows_in_a_layer / rows_in_a_stage
  Position {
    seconds: stage / Phase.all.size,
    margin: 0,
    phase: Phase.all[stage % Phase.all.size],
    ball: Side.all[row / readings % 2],
    shot_clock: ShotClockLeft.of(row % readings),
    fouls: Fouls { us: fouls / foul_counts, them: fouls % foul_counts },
  }
}
