// The recommendation, and each choice's chance of winning.
import ./advice { Advice }
import ./analysis
import ./colors
import ./model { Chance }
import ./position { Phase }
import ./words

pub view Verdict() {
  live advice = analysis.advice
  live phase = analysis.situation.turn.phase

  <section class="verdict" aria-label="The call">
    <div role="status">
      <p class="eyebrow">"The call · we win {words.percent(@advice.chance())}"</p>
      <h2 class={colors.call(@advice)}>{words.call(@advice, @phase)}</h2>
      <p class="reason">"{reason(@advice, @phase)}{foul_note(@advice)}"</p>
    </div>
    <ul>
      for option in @advice.options key option.choice {
        <li class={colors.choice(option.choice)} class.best={option == @advice.best}>
          <span>{words.choice(option.choice, @phase)}</span>
          <Bar chance={option.chance}/>
          <b>{words.percent(option.chance)}</b>
        </li>
      }
    </ul>
  </section>
}

view Bar(chance: Chance) {
  <span class="bar"><span style.width="{words.unrounded_percent(chance)}%"></span></span>
}

fn reason(advice: Advice, phase: Phase) -> Text {
  match advice.headline() {
    :choose(_) => comparison(advice, phase)
    :expect_foul => "Their best move is to foul at once. If they let us play instead:"
    :nothing_wins => "Nothing wins from here, so the choice makes no difference."
  }
}

fn comparison(advice: Advice, phase: Phase) -> Text {
  other = advice.runner_up else return "There's no time left to foul."
  name = words.choice(other.choice, phase)
  if advice.is_toss_up() { return "It's a toss-up: “{name}” is as good, or nearly." }
  "It beats “{name}” by {words.points(advice.edge())} percentage points."
}

// A foul that costs too little to be the call can still change how the announced chance reads.
fn foul_note(advice: Advice) -> Str {
  reads_the_same = words.percent(advice.chance()) == words.percent(advice.best.chance)
  if reads_the_same or advice.expects_foul() { return "" }
  " They may foul first, which costs us less than 0.05 percentage points."
}
