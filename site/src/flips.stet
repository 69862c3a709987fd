// The best choice at each margin and second, and where it changes.
import ./advice { Advice, advise }
import ./model { true_chance }
import ./position { Choice }
import ./situation { Lead, Situation, TimeLeft, Turn }
import ./solver { Solution }

pub table Zoom | label: Str     | seconds: TimeLeft | margin: Lead {
  close        | "Last 30 s"    | 30                | 6
  wide         | "Whole minute" | 60                | 12
}

pub fn Zoom.shows(self, situation: Situation) -> Bool {
  situation.seconds <= @seconds and situation.margin.abs() <= @margin
}

pub data Cell { situation: Situation, advice: Advice }

// The choice that a cell is colored by, which is none for a toss-up.
pub fn Cell.call(self) -> Choice? {
  if @advice.is_toss_up() { none } else { @advice.best.choice }
}

pub fn Cell.flips_from(self, neighbor: Cell) -> Bool {
  @call() is some(mine) and neighbor.call() is some(other) and mine != other
}

// One margin's cells, from the last second backward.
pub fn row(solution: Solution, turn: Turn, margin: Lead, seconds: TimeLeft) -> List<Cell> {
  require seconds <= solution.seconds
  claim result.size == seconds
  claim every i, cell in result {
    cell.situation == Situation { margin, seconds: i + 1, turn }
      and cell.advice.best.chance == true_chance(solution.setup, cell.situation.position())
  }

  List.filled_by(seconds, i => {
    situation = Situation { margin, seconds: i + 1, turn }
    Cell { situation, advice: advise(solution, situation) }
  })
}

// The rows go from the largest lead down to the largest deficit.
pub fn rows(solution: Solution, turn: Turn, zoom: Zoom) -> List<List<Cell>> {
  List.filled_by(2 * zoom.margin + 1, i => row(solution, turn, zoom.margin - i, zoom.seconds))
}

// A run of seconds that all have the same call.
pub data Stretch { call: Choice?, first: TimeLeft, last: TimeLeft }

pub fn stretches(cells: [Cell]) -> List<Stretch> {
  var found = List<Stretch>()
  for cell in cells {
    seconds = cell.situation.seconds
    if found.last() is some(stretch) and stretch.call == cell.call() {
      found[found.size - 1].last = seconds
    } else {
      found.push(Stretch { call: cell.call(), first: seconds, last: seconds })
    }
  }

  found
}
