// The form for the teams' percentages and for how long each action takes.
import browser
import widgets/toasts
import ./analysis
import ./input { Input, Rate, Span, undo_reset }
import ./number { Number, write_number }
import ./setup { Setup }
import ./slider { Slider }
import ./typing { read_typed }

pub view Rates() {
  live timing = analysis.setup.timing

  <aside class="panel" aria-label="The numbers">
    <header>
      <h2>"The numbers"</h2>
      <button class="small ghost" disabled={analysis.setup == Setup {}} on.click={reset()}>
        "Reset"
      </button>
    </header>
    <div class="pair heads"><h3>"Us"</h3><h3>"Them"</h3></div>
    for rate in Rate.all {
      <div class="pair">
        <p>{rate.label} " " <small>{rate.hint}</small></p>
        <Field input={:rate(:us, rate)}/>
        <Field input={:rate(:them, rate)}/>
      </div>
    }
    <div class="single">
      <p>{Input.overtime.label()}</p>
      <Field input={:overtime}/>
    </div>
    <h3 class="heads">"Seconds"</h3>
    for span in Span.all {
      <div class="single"><p>{span.label}</p><Field input={:span(span)}/></div>
    }
    if @timing.foul > @timing.shot {
      <p class="alert warning">
        "A foul has to beat the shot, so it's counted as {@timing.shot} s."
      </p>
    }
    if @timing.reset > @timing.shot_clock {
      <p class="alert warning">
        "A reset can't be more than a full shot clock, so it's counted as {@timing.shot_clock} s."
      </p>
    }
  </aside>
}

action reset() {
  overlap if running

  before = analysis.setup
  analysis.use_setup(Setup {})
  if await toasts.show_with_button("The numbers were reset.", "Undo") {
    analysis.use_setup(undo_reset(before, analysis.setup))
  }
}

// What's being typed in a field, what the field held beforehand, and what it now stands for.
data Draft { text: Text, before: Number, number: Number }

view Field(input: Input) {
  var draft: Draft? = none
  live number = input.value_in(analysis.setup)

  // A draft is out of date once something else has changed the number.
  live typed = if @draft is some(draft) and draft.number == @number { draft } else { none }
  live is_invalid = @typed is some(typed) and read_typed(input, typed.text.trim()) is none

  // Typing "150" passes through 1 and 15, so text that's refused puts back the earlier number.
  fn type_in(text: Str) {
    before = @typed?.before else @number
    entered = read_typed(input, text.trim()) else before
    @draft = Draft { text, before, number: entered }
    analysis.enter(input, entered)
  }

  // A browser also sends a blur on the way to another tab or window, but leaves the focus here.
  fn leave() {
    if not has_focus(input) { @draft = none }
  }

  <div class="field">
    <Slider
      class="slider"
      aria-label="{input.label()}, slider"
      min={input.low()}
      max={input.high()}
      number={@number.to_int(:half_up)}
      aria-valuetext={write_number(@number)}
      on.slide={analysis.enter(input, Number(value))}
    />
    <input
      class="entry"
      inputmode={if input.has_tenths() { "decimal" } else { "numeric" }}
      autocomplete="off"
      aria-label={input.label()}
      aria-invalid={@is_invalid}
      value={@typed?.text else write_number(@number)}
      on.input={type_in(value)}
      on.keydown.enter={if not @is_invalid { @draft = none }}
      on.blur={leave()}
    />
    <span>{input.unit()}</span>
    if @is_invalid { <small role="alert">{complaint(input)}</small> }
  </div>
}

// This goes by the field's label, which no other control has. Comparing the elements themselves
// would work too, but the tests' simulated browser can't do that, so more of them would need
// Chromium.
fn has_focus(input: Input) -> Bool {
  document.active_element?.get_attribute("aria-label") == input.label()
}

fn complaint(input: Input) -> Text {
  range = "from {input.low()} to {input.high()}"
  if input.has_tenths() {
    "Enter a number {range}, with one decimal at most."
  } else {
    "Enter a whole number {range}."
  }
}
