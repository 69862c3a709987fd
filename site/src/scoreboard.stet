// The controls for the score, the clock and the ball.
import icons { Icon }
import ./analysis
import ./position { max_seconds }
import ./situation { Lead, Situation, TimeLeft, Turn, max_margin }
import ./words

pub view Scoreboard() {
  live now = analysis.situation

  <section class="scoreboard" aria-label="The situation">
    <Dial
      name="Margin"
      reading={words.score(@now.margin)}
      number={@now.margin}
      low={-max_margin}
      high={max_margin}
      unit="point"
      on.set={if Lead.of(value) is some(margin) { analysis.ask(Situation { ..@now, margin }) }}
    />
    <Dial
      name="Clock"
      reading={words.clock(@now.seconds)}
      number={@now.seconds}
      low={1}
      high={max_seconds}
      unit="second"
      on.set={
        if TimeLeft.of(value) is some(seconds) { analysis.ask(Situation { ..@now, seconds }) }
      }
    />
    <div class="turns" role="group" aria-label="Who has the ball">
      for turn in Turn.all {
        <button
          aria-pressed={turn == @now.turn}
          on.click={analysis.ask(Situation { ..@now, turn })}
        >
          {turn.label}
        </button>
      }
    </div>
  </section>
}

view Dial(name: Str, reading: Str, number: Int, low: Int, high: Int, unit: Str, on.set: Int) {
  <div class="dial">
    <span class="name">{name}</span>
    <strong class="reading">{reading}</strong>
    <button
      class="icon"
      aria-label="One {unit} less"
      disabled={number == low}
      on.click={on.set(number - 1)}
    >
      <Icon name={icons.minus}/>
    </button>
    <input
      type="range"
      aria-label={name}
      aria-valuetext={reading}
      min={low}
      max={high}
      value={number}
      on.input={on.set(value)}
    />
    <button
      class="icon"
      aria-label="One {unit} more"
      disabled={number == high}
      on.click={on.set(number + 1)}
    >
      <Icon name={icons.plus}/>
    </button>
  </div>
}
