// Draws the tree, and lets a person walk down it.
import icons { Icon }
import ./analysis
import ./colors
import ./narration
import ./odds { sure }
import ./tree { Branch, Fork, Step }
import ./words

const levels = 3
const pause_between_steps = 900ms

pub view Diagram() {
  var steps = List<Step>()
  live start = tree.root(analysis.solution, analysis.situation)
  live trail = tree.follow(analysis.solution, @start, @steps)
  live here = @trail.last()?.to else @start
  live chance = @trail.last()?.chance else analysis.advice.chance()
  live taken = @trail.map(it => it.step)

  // Both teams make their best choices, and the dice decide the rest.
  action play_out() {
    skip if running

    if @here.position.is_over() { @steps = [] }
    while tree.rolled(tree.branches(analysis.solution, @here), Random.below(sure)) is some(branch) {
      @steps = @taken + [branch.step]
      if not @here.position.is_over() { await sleep(pause_between_steps) }
    }
  }

  fn go_to(steps: List<Step>) {
    play_out.stop()
    @steps = steps

    // The tree may get shorter, and leave the person looking at whatever is below it.
    Window.scroll_into_view("play-by-play")
  }

  <section class="panel" aria-label="How it plays out" tabindex="-1">
    <header>
      <hgroup>
        <h2>"How it plays out"</h2>
        <p>"Each box has our chance of winning from there. Pick one to follow it."</p>
      </hgroup>
      <button
        class="primary"
        on.click={if play_out.running { play_out.stop() } else { play_out() }}
      >
        <Icon name={icons.dices}/>
        if play_out.running {
          "Pause"
        } else if @here.position.is_over() {
          "Play again"
        } else {
          "Play it out"
        }
      </button>
    </header>
    <nav id="play-by-play" aria-label="Play by play">
      <button class="small ghost" disabled={@trail.is_empty()} on.click={go_to([])}>"Start"</button>
      for i, branch in @trail key i {
        <Icon name={icons.chevron_right}/>
        <button
          class="small ghost"
          disabled={i == @trail.size - 1}
          on.click={go_to(@taken[..i + 1])}
        >
          {narration.title(branch)}
        </button>
      }
    </nav>
    <p class="root" class.final={@here.position.is_over()} role="status">
      <span>{narration.state(@here.position)}</span> <b>"{words.percent(@chance)} to win"</b>
    </p>
    <Branches fork={@here} level={1} on.pick={go_to(@taken + value)}/>
  </section>
}

// Every first branch is opened, and after that only the likeliest, which keeps the tree readable.
view Branches(fork: Fork, level: Int, on.pick: List<Step>) {
  live branches = tree.branches(analysis.solution, fork)
  live likeliest = @branches.max_by(it => it.odds)

  if @likeliest is some(likeliest) {
    <ul class="level-{level}">
      for branch in @branches key branch.step {
        <li style.--weight={F64(branch.odds) / F64(sure)}>
          <Node
            branch={branch}
            note={narration.note(branch, likeliest)}
            on.pick={on.pick([branch.step])}
          />
          if level == 1 or (level < levels and branch == likeliest) {
            <Branches fork={branch.to} level={level + 1} on.pick={on.pick([branch.step] + value)}/>
          }
        </li>
      }
    </ul>
  }
}

view Node(branch: Branch, note: Str, on.pick) {
  live is_best = branch.step is :chose(_) and branch.odds == sure

  <button class="plain node {color(branch.step)}" class.best={@is_best} on.click={on.pick()}>
    if branch.step is :happened(_) {
      <span class="odds">{words.percent(branch.odds)}</span>
    }
    <span class="title">{narration.title(branch)}</span>
    <b>{words.percent(branch.chance)}</b>
    <small>{note}</small>
    <span class="fill" style.width="{words.unrounded_percent(branch.chance)}%"></span>
  </button>
}

fn color(step: Step) -> HtmlName {
  if step is :chose(choice) { colors.choice(choice) } else { "luck" }
}
