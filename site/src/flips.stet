// The best choice at each margin and second, and where it changes.
import ./advice { Advice, advise }
import ./position { Choice }
import ./scope { Scope }
import ./situation { Lead, Situation, TimeLeft, Turn }
import ./solver { Solution }

pub table Zoom | label: Str     | seconds: TimeLeft | margin: Lead {
  close        | "Last 30 s"    | 30                | 6
  wide         | "Whole minute" | 60                | 12
}

pub fn Zoom.shows(self, situation: Situation) -> Bool {
  situation.seconds <= @seconds and situation.margin.abs() <= @margin
}

// The grid falls back on the wide zoom, and looks up the situation's row in it.
pub proof fn wide_shows_everything(situation: Situation) { claim Zoom.wide.shows(situation) }

pub data Cell { situation: Situation, advice: Advice }

// The best choice, or none for a toss-up. The grid goes by this on purpose, and not by the call: it
// maps where our own choice flips, even where the call is "Expect a foul" or "Nothing wins".
pub fn Cell.clear_choice(self) -> Choice? {
  if @advice.is_toss_up() { none } else { @advice.best.choice }
}

pub fn Cell.flips_from(self, neighbor: Cell) -> Bool {
  @clear_choice() is some(mine) and neighbor.clear_choice() is some(other) and mine != other
}

// Every square has the shot clock and the fouls to give that were solved for.
pub fn square(scope: Scope, margin: Lead, seconds: TimeLeft, turn: Turn) -> Situation {
  claim result.margin == margin and result.seconds == seconds and result.turn == turn
  claim result.shot_clock == scope.shot_clock and result.fouls == scope.fouls

  Situation { margin, seconds, turn, shot_clock: scope.shot_clock, fouls: scope.fouls }
}

// One margin's cells, from the last second backward.
pub fn row(solution: Solution, turn: Turn, margin: Lead, seconds: TimeLeft) -> List<Cell> {
  require seconds <= solution.scope.seconds
  claim result.size == seconds
  claim every i, cell in result {
    cell.situation == square(solution.scope, margin, i + 1, turn)
  }

  // A square has the very advice that picking it would give.
  claim every cell in result { cell.advice == advise(solution, cell.situation) }

  List.filled_by(seconds, i => {
    situation = square(solution.scope, margin, i + 1, turn)
    Cell { situation, advice: advise(solution, situation) }
  })
}

// The rows go from the largest lead down to the largest deficit.
pub fn rows(solution: Solution, turn: Turn, zoom: Zoom) -> List<List<Cell>> {
  require zoom.seconds <= solution.scope.seconds
  claim never panics
  claim result.size == 2 * zoom.margin + 1
  claim every i, cells in result {
    cells.size == zoom.seconds and every j, cell in cells {
      cell.situation == square(solution.scope, zoom.margin - i, j + 1, turn)
        and cell.advice == advise(solution, cell.situation)
    }
  }

  List.filled_by(2 * zoom.margin + 1, i => row(solution, turn, zoom.margin - i, zoom.seconds))
}

// A run of seconds that all have the same clear choice, or are all toss-ups.
pub data Stretch { choice: Choice?, first: TimeLeft, last: TimeLeft }

pub fn stretches(cells: [Cell]) -> List<Stretch> {
  spec is_row = every i, cell in cells { cell.situation.seconds == i + 1 }
  claim if is_row { sums_up(cells, result) }
  claim never panics

  var found = List<Stretch>()
  for cell in cells {
    seconds = cell.situation.seconds
    if found.last() is some(stretch) and stretch.choice == cell.clear_choice() {
      found[found.size - 1].last = seconds
    } else {
      found.push(Stretch { choice: cell.clear_choice(), first: seconds, last: seconds })
    }
  }

  found
}

// The stretches run end to end along the row, each has its cells' choice, and no two could be
// joined.
spec fn sums_up(cells: [Cell], found: [Stretch]) -> Bool {
  (found.last()?.last else 0) == cells.size and every i, stretch in found {
    stretch.first == (if i == 0 { 1 } else { found[i - 1].last + 1 })
      and stretch.first <= stretch.last <= cells.size
      and (i == 0 or found[i - 1].choice != stretch.choice)
      and every second in stretch.first..=stretch.last {
        cells[second - 1].clear_choice() == stretch.choice
      }
  }
}
