// The controls for the score, the clocks, the fouls to give and the ball.
import icons { Icon }
import ./analysis
import ./position { max_fouls, max_seconds }
import ./setup { ShotClockLeft, Side }
import ./situation { Lead, Situation, TimeLeft, Turn, max_margin }
import ./slider { Slider }
import ./words

pub view Scoreboard() {
  live now = analysis.situation

  <section class="scoreboard" aria-label="The situation">
    <Dial
      name="Margin"
      reading={words.score(@now.margin)}
      number={@now.margin}
      low={-max_margin}
      high={max_margin}
      unit="point"
      on.set={if Lead.of(value) is some(margin) { analysis.ask(Situation { ..@now, margin }) }}
    />
    <Dial
      name="Clock"
      reading={words.clock(@now.seconds)}
      number={@now.seconds}
      low={1}
      high={max_seconds}
      unit="second"
      on.set={
        if TimeLeft.of(value) is some(seconds) { analysis.ask(Situation { ..@now, seconds }) }
      }
    />
    <ShotClock/>
    <div class="dial fouls">
      <span class="name">"Fouls to give"</span>
      <FoulsToGive side={:us} name="Us" whose="Our"/>
      <FoulsToGive side={:them} name="Them" whose="Their"/>
    </div>
    <div class="turns" role="group" aria-label="Who has the ball">
      for turn in Turn.all {
        <button
          aria-pressed={turn == @now.turn}
          on.click={analysis.ask(Situation { ..@now, turn })}
        >
          {turn.label}
        </button>
      }
    </div>
  </section>
}

// The top of the range is "Full". A reading that a shorter shot clock has cut down sits there too,
// but can still be raised to it.
view ShotClock() {
  live now = analysis.situation
  live full = analysis.setup.timing.shot_clock
  live left = analysis.setup.timing.counted(@now.shot_clock)

  <Dial
    name="Shot clock left"
    reading={if @now.shot_clock is none { "Full" } else { "{@left} s" }}
    number={@left}
    low={1}
    high={@full}
    unit="shot-clock second"
    is_minor={true}
    can_pass_high={@now.shot_clock is not none}
    is_disabled={@now.turn == :line}
    on.set={
      shot_clock = if value < @full { ShotClockLeft.of(value) } else { none }
      analysis.ask(Situation { ..@now, shot_clock })
    }
  />
}

view FoulsToGive(side: Side, name: Str, whose: Str) {
  live now = analysis.situation

  <div class="counts" role="group" aria-label="{whose} fouls to give">
    <span>{name}</span>
    for count in 0..=max_fouls {
      <button
        aria-label="{whose} fouls to give: {count}"
        aria-pressed={count == @now.fouls.of(side)}
        on.click={analysis.ask(Situation { ..@now, fouls: @now.fouls.with_count(side, count) })}
      >
        "{count}"
      </button>
    }
  </div>
}

view Dial(
  name: Str,
  reading: Str,
  number: Int,
  low: Int,
  high: Int,
  unit: Str,
  is_minor: Bool = false,
  can_pass_high: Bool = false,
  is_disabled: Bool = false,
  on.set: Int,
) {
  <div class="dial" class.minor={is_minor} class.off={is_disabled}>
    <span class="name">{name}</span>
    <strong class={if is_minor { "minor-reading" } else { "reading" }}>
      {reading}
    </strong>
    <button
      class="icon"
      aria-label="One {unit} less"
      disabled={is_disabled or number == low}
      on.click={on.set(number - 1)}
    >
      <Icon name={icons.minus}/>
    </button>
    <Slider
      class="slider"
      aria-label={name}
      aria-valuetext={reading}
      min={low}
      max={high}
      number={number}
      disabled={is_disabled}
      on.slide={on.set(value)}
    />
    <button
      class="icon"
      aria-label="One {unit} more"
      disabled={is_disabled or (number == high and not can_pass_high)}
      on.click={on.set(number + 1)}
    >
      <Icon name={icons.plus}/>
    </button>
  </div>
}
