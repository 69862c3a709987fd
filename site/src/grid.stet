// The grid of margin against time, colored by the best choice.
import ./analysis
import ./colors
import ./flips { Cell, Stretch, Zoom }
import ./model { percentage_point }
import ./position { Choice, Fouls }
import ./setup { Timing }
import ./situation { Lead, Situation, TimeLeft }
import ./words

var chosen_zoom = Zoom.close

// The grid widens by itself if the situation would be off its edge.
live zoom = if @chosen_zoom.shows(analysis.situation) { @chosen_zoom } else { Zoom.wide }
live turn = analysis.situation.turn
live rows = flips.rows(analysis.solution, @turn, @zoom)

pub view Grid() {
  <section class="panel" aria-label="Where the call flips">
    <header>
      <hgroup>
        <h2>"Where the call flips"</h2>
        <p>"{@turn.label}. The deeper the color, the more the choice matters. Pick any square."</p>
        if in_common(analysis.situation, analysis.setup.timing) is some(text) {
          <p class="common">"In every square: {text}."</p>
        }
      </hgroup>
      <div class="segmented" role="group" aria-label="Range">
        for zoom in Zoom.all {
          <button
            class="small"
            aria-pressed={zoom == @zoom}
            disabled={not zoom.shows(analysis.situation)}
            on.click={@chosen_zoom = zoom}
          >
            {zoom.label}
          </button>
        }
      </div>
    </header>
    <Squares/>
    <Legend/>
    <p class="readout">
      {describe(Cell { situation: analysis.situation, advice: analysis.advice })}
    </p>
    <Stretches/>
  </section>
}

view Squares() {
  <div
    class="squares zoom-{@zoom.name}"
    role="grid"
    tabindex="0"
    aria-label="The best choice, by margin and seconds left"
    aria-activedescendant={square_id(analysis.situation)}
    on.keydown.left.prevent={step(0, -1)}
    on.keydown.right.prevent={step(0, 1)}
    on.keydown.up.prevent={step(1, 0)}
    on.keydown.down.prevent={step(-1, 0)}
  >
    for i, row in @rows key i {
      <div class="line" role="row">
        <span role="rowheader">{words.score(row[0].situation.margin)}</span>
        for j, cell in row key j {
          <Square
            cell={cell}
            flips_above={i > 0 and cell.flips_from(@rows[i - 1][j])}
            flips_before={j > 0 and cell.flips_from(row[j - 1])}
          />
        }
      </div>
    }
    <div class="line axis" aria-hidden="true">
      <span>"Clock"</span>
      for seconds in 1..=@zoom.seconds {
        <span>
          if seconds == 1 or seconds % (@zoom.seconds / 6) == 0 { "{seconds}s" }
        </span>
      }
    </div>
  </div>
}

view Square(cell: Cell, flips_above: Bool, flips_before: Bool) {
  live description = describe(cell)

  <div
    id={square_id(cell.situation)}
    class="square {colors.choice_or_toss_up(cell.clear_choice())} depth-{depth(cell)}"
    class.fouled={cell.advice.expects_foul()}
    class.flips-above={flips_above}
    class.flips-before={flips_before}
    role="gridcell"
    aria-selected={cell.situation == analysis.situation}
    aria-label={@description}
    data-tip={@description}
    on.click={go_to(cell.situation)}
  >
    {words.short_percent(cell.advice.chance())}
  </div>
}

view Legend() {
  live choices =
    Choice.all.filter(choice => @rows.any(row => row.any(cell => cell.clear_choice() == choice)))

  <ul class="legend">
    for choice in @choices {
      <LegendEntry choice={choice}/>
    }
    <LegendEntry choice={none}/>
    if @turn == :ours {
      <li><i class="fouled"></i>"They should foul first"</li>
    }
    <li class="numbers">"Numbers: our % chance to win"</li>
  </ul>
}

view LegendEntry(choice: Choice?) {
  <li>
    <i class={colors.choice_or_toss_up(choice)}></i>
    {words.choice_or_toss_up(choice, @turn.phase)}
  </li>
}

// The selected row, in words.
view Stretches() {
  live margin = analysis.situation.margin

  <div class="stretches">
    <h3>{words.score(@margin)}</h3>
    for stretch in flips.stretches(@rows[@zoom.margin - @margin]) key stretch.first {
      <button
        class="small {colors.choice_or_toss_up(stretch.choice)}"
        aria-current={stretch.first <= analysis.situation.seconds <= stretch.last}
        on.click={go_to(Situation { ..analysis.situation, seconds: stretch.last })}
      >
        <b>{words.choice_or_toss_up(stretch.choice, @turn.phase)}</b> " {seconds_in(stretch)}"
      </button>
    }
  </div>
}

// Keeps the zoom as it is, so that the squares don't move under the pointer.
fn go_to(situation: Situation) {
  @chosen_zoom = @zoom
  analysis.ask(situation)
}

fn step(points: Int, seconds: Int) {
  now = analysis.situation
  margin = Lead.of(now.margin + points) else return
  go_to(Situation { ..now, margin, seconds: TimeLeft.of(now.seconds + seconds) else return })

  // The focus stays on the grid, so the browser doesn't follow the square by itself.
  Window.scroll_into_view(square_id(analysis.situation))
}

// The shot clock and the fouls to give, unless they're full and none.
fn in_common(situation: Situation, timing: Timing) -> Text? {
  fouls = words.fouls_to_give(situation.fouls)
  is_at_line = situation.turn == :line
  if situation.shot_clock is some(left) and not is_at_line {
    return "{words.shot_clock(timing.counted(left))} · {fouls}"
  }

  if situation.fouls == Fouls {} { return none }
  if is_at_line { fouls } else { "a full shot clock · {fouls}" }
}

fn square_id(situation: Situation) -> HtmlName { "square-{situation.margin}-{situation.seconds}" }

// A square is described by its color, unless it has the corner that stands for "Expect a foul". So
// unlike the call, it can be a toss-up, and never says that nothing wins.
fn describe(cell: Cell) -> Text {
  (situation, phase) = (cell.situation, cell.situation.turn.phase)
  plan = match cell.advice.headline() {
    :expect_foul => words.call(cell.advice, phase)
    :choose(_) | :nothing_wins => words.choice_or_toss_up(cell.clear_choice(), phase)
  }

  moment = "{words.score(situation.margin)}, {words.clock(situation.seconds)}"
  "{moment}: {plan}. We win {words.percent(cell.advice.chance())}."
}

fn seconds_in(stretch: Stretch) -> Text {
  if stretch.first == stretch.last {
    "{stretch.first} s"
  } else {
    "{stretch.first}–{stretch.last} s"
  }
}

// A square's color gets a step deeper at each of these edges.
const deeper_at = [percentage_point / 2, 2 * percentage_point, 5 * percentage_point]

fn depth(cell: Cell) -> Int { deeper_at.count(edge => cell.advice.edge() >= edge) }
