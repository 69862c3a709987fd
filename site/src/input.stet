// Names each number in a Setup, so that the page can treat them all alike.
import ./number { Number, is_whole }
import ./setup { Setup, Side, Team, Timing }

pub table Rate       | label: Str            | hint: Str {
  two                | "Twos"                | "made"
  three              | "Threes"              | "made"
  free_throw         | "Free throws"         | "made"
  rebound            | "Rebounds"            | "of own missed shots"
  free_throw_rebound | "Free-throw rebounds" | "of own misses"
  turnover           | "Turnovers"           | "before a shot"
  late_foul          | "Late fouls"          | "that give up three shots"
}

pub table Span | label: Str         | low: Int | high: Int {
  shot         | "Getting a shot"   | 1        | 12
  foul         | "Fouling"          | 1        | 12
  rebound      | "Rebounding"       | 0        | 5
  shot_clock   | "Shot clock"       | 14       | 60
  reset        | "Shot clock reset" | 14       | 60
}

pub type Input = rate(Side, Rate) | span(Span) | overtime

// Links list their numbers in this order. The reset is last, since older links don't have it.
pub const all_inputs: List<Input> = Side.all.flat_map(
  side => Rate.all.map(rate => Input.rate(side, rate))
)
  + Span.all.filter(span => span != :reset).map(span => Input.span(span))
  + [Input.overtime, Input.span(:reset)]

pub proof fn every_input_is_listed_once() {
  claim every input: Input { all_inputs.count(it => it == input) == 1 }
}

pub fn Input.low(self) -> Int {
  if self is :span(span) { span.low } else { 0 }
}

pub fn Input.high(self) -> Int {
  if self is :span(span) { span.high } else { 100 }
}

pub fn Input.has_tenths(self) -> Bool { self is not :span(_) }

pub fn Input.allows(self, value: Number) -> Bool {
  claim result
    == if self is :span(span) {
      value.units % 10 == 0 and span.low * 10 <= value.units <= span.high * 10
    } else {
      0 <= value <= 100
    }

  Number(@low()) <= value <= Number(@high()) and (@has_tenths() or is_whole(value))
}

// The number with these parts, if it's allowed.
pub fn Input.number(self, whole: Int, tenth: Int = 0) -> Number? {
  require 0 <= tenth <= 9

  // Text can give a whole part that's too large for a Number.
  if not (@low() <= whole <= @high()) { return none }
  value = Number.units(whole * 10 + tenth)
  if @allows(value) { value } else { none }
}

pub table Input.label(self) -> Text {
  :rate(:us, rate)   => "Our {rate.label.lower_ascii()}"
  :rate(:them, rate) => "Their {rate.label.lower_ascii()}"
  :span(span)        => span.label
  :overtime          => "We win overtime"
}

pub fn Input.unit(self) -> Str {
  if self is :span(_) { "s" } else { "%" }
}

pub fn Input.value_in(self, setup: Setup) -> Number {
  match self {
    :rate(side, rate) => rate_of(setup.team(side), rate)
    :span(:shot) => Number(setup.timing.shot)
    :span(:foul) => Number(setup.timing.foul)
    :span(:rebound) => Number(setup.timing.rebound)
    :span(:shot_clock) => Number(setup.timing.shot_clock)
    :span(:reset) => Number(setup.timing.reset)
    :overtime => setup.overtime
  }
}

// Returns the setup with this number changed, or none if the value isn't allowed.
pub fn Input.set_in(self, setup: Setup, value: Number) -> Setup? {
  claim (result is not none) == @allows(value)

  // So the range that a field offers is no wider than what a Setup can hold.
  claim never panics
  claim if result is some(changed) {
    every input: Input {
      input.value_in(changed) == if input == self { value } else { input.value_in(setup) }
    }
  }

  if not @allows(value) { return none }
  match self {
    :rate(:us, rate) => Setup { ..setup, us: with_rate(setup.us, rate, value) }
    :rate(:them, rate) => Setup { ..setup, them: with_rate(setup.them, rate, value) }
    :span(span) => Setup { ..setup, timing: with_span(setup.timing, span, value.to_int(:down)) }
    :overtime => Setup { ..setup, overtime: value }
  }
}

// Undoes a reset. Every number that's at its starting value gets its old one back, even if it was
// set to that value since. Any other number is kept.
pub fn undo_reset(before: Setup, now: Setup) -> Setup {
  claim every input: Input {
    is_new = input.value_in(now) != input.value_in(Setup {})
    input.value_in(result) == input.value_in(if is_new { now } else { before })
  }

  claim never panics

  var restored = before
  for done, input in all_inputs {
    invariant every it: Input {
      is_kept = all_inputs[..done].has(it) and it.value_in(now) != it.value_in(Setup {})
      it.value_in(restored) == it.value_in(if is_kept { now } else { before })
    }

    value = input.value_in(now)
    if value != input.value_in(Setup {}) {
      restored = input.set_in(restored, value) else panic("a setup's numbers are in range")
    }
  }

  restored
}

table rate_of(team: Team, rate: Rate) -> Number {
  _ | :two                => team.two
  _ | :three              => team.three
  _ | :free_throw         => team.free_throw
  _ | :rebound            => team.rebound
  _ | :free_throw_rebound => team.free_throw_rebound
  _ | :turnover           => team.turnover
  _ | :late_foul          => team.late_foul
}

fn with_rate(team: Team, rate: Rate, value: Number) -> Team {
  match rate {
    :two => Team { ..team, two: value }
    :three => Team { ..team, three: value }
    :free_throw => Team { ..team, free_throw: value }
    :rebound => Team { ..team, rebound: value }
    :free_throw_rebound => Team { ..team, free_throw_rebound: value }
    :turnover => Team { ..team, turnover: value }
    :late_foul => Team { ..team, late_foul: value }
  }
}

fn with_span(timing: Timing, span: Span, value: Int) -> Timing {
  match span {
    :shot => Timing { ..timing, shot: value }
    :foul => Timing { ..timing, foul: value }
    :rebound => Timing { ..timing, rebound: value }
    :shot_clock => Timing { ..timing, shot_clock: value }
    :reset => Timing { ..timing, reset: value }
  }
}
