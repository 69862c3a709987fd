// Endgames that coaches argue about, each a click away.
import ./analysis
import ./situation { Situation }

table Classic   | label: Str                   | situation: Situation {
  up_three      | "Foul up three?"             | Situation { margin: 3, seconds: 20, turn: :theirs }
  up_three_late | "…with six seconds left?"    | Situation { margin: 3, seconds: 6, turn: :theirs }
  need_a_stop   | "Play for the stop?"         | Situation { margin: -2, seconds: 29, turn: :theirs }
  two_for_one   | "Two-for-one?"               | Situation { margin: 0, seconds: 36, turn: :ours }
  tie_or_win    | "Go for the tie or the win?" | Situation { margin: -2, seconds: 4, turn: :ours }
  miss          | "Miss it on purpose?"        | Situation { margin: -2, seconds: 3, turn: :line }
}

pub view Classics() {
  <div class="classics" role="group" aria-label="Classic questions">
    for classic in Classic.all {
      <button
        class="small"
        aria-pressed={classic.situation == analysis.situation}
        on.click={analysis.ask(classic.situation)}
      >
        {classic.label}
      </button>
    }
  </div>
}
