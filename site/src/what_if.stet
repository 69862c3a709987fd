// The table of what happens if one of the numbers is off.
import fields
import worker
import extra/data_table
import ./analysis
import ./colors
import ./input { Input }
import ./number { write_number }
import ./setup { Setup }
import ./situation { Situation }
import ./trials { Pair, Trial }
import ./words

data Report { setup: Setup, situation: Situation, pairs: List<Pair> }

data Row { rank: Int, number: Text }
Row is fields.Fields

var report: Report? = none

live is_current =
  @report is some(last) and last.setup == analysis.setup and last.situation == analysis.situation

// This takes dozens of solves, so it waits for the controls to rest and runs on another core.
task run_trials {
  restart on analysis.setup, analysis.situation

  (setup, situation) = (analysis.setup, analysis.situation)
  await sleep(300ms)
  from_worker = await worker.run(() => trials.try_all(setup, situation))

  // That's none if the worker's script couldn't be loaded.
  pairs = from_worker else await trials.try_all_with_pauses(setup, situation, analysis.advice)
  @report = Report { setup, situation, pairs }
}

pub view WhatIf() {
  <section class="panel" aria-label="What if a number is off?">
    <header>
      <hgroup>
        <h2>"What if a number is off?"</h2>
        <p role="status">
          if @report is some(report) and @is_current {
            "{summary(report.pairs)}"
          } else {
            "Working it out…"
          }
        </p>
      </hgroup>
    </header>
    if @report is some(report) {
      <div class="trials" class.stale={not @is_current}><Trials report={report}/></div>
    }
  </section>
}

view Trials(report: Report) {
  var shows_all = false

  // No marked number is hidden.
  live fewest = max(report.pairs.count(pair => pair.is_marked()), 5)
  live rows = List.filled_by(if @shows_all { report.pairs.size } else { @fewest }, rank => {
    Row { rank, number: report.pairs[rank].input.label() }
  })

  live columns = [
    data_table.column("number", "Number", sortable: false),
    data_table.column("lower", "If it's lower", has_data: false),
    data_table.column("higher", "If it's higher", has_data: false),
  ]

  live table = data_table.table(@rows, row => row.number, @columns)

  <data_table.Table table={@table} label="The call with each number lower or higher">
    view cell(row, field) {
      pair = report.pairs[row.rank]
      match field {
        "lower" => <Result input={pair.input} trial={pair.lower} situation={report.situation}/>
        "higher" => <Result input={pair.input} trial={pair.higher} situation={report.situation}/>
        else => <span>
          "{row.number} "
          <span class="muted">"now {write_number(pair.value)}{pair.input.unit()}"</span>
        </span>
      }
    }
  </data_table.Table>
  <button class="small ghost more" on.click={@shows_all = not @shows_all}>
    if @shows_all { "Show fewer" } else { "Show all {report.pairs.size}" }
  </button>
}

view Result(input: Input, trial: Trial?, situation: Situation) {
  if trial is some(tried) {
    <button
      class="plain result {colors.call(tried.advice)}"
      class.marked={tried.is_marked}
      disabled={not @is_current}
      on.click={analysis.enter(input, tried.value)}
    >
      <span class="muted">"At {write_number(tried.value)}{input.unit()} "</span>
      <b>"{words.call(tried.advice, situation.turn.phase)} "</b>
      <span>{words.percent(tried.advice.chance())}</span>
    </button>
  } else {
    <span class="muted">"At its limit"</span>
  }
}

fn summary(pairs: [Pair]) -> Text {
  count = pairs.count(pair => pair.is_marked())
  if count == 0 {
    return "The call holds through each of these changes. Pick one to apply it."
  }

  "For {count} of the {pairs.size} numbers, a change below flips the call. Pick one to apply it."
}
