// Writes an analysis as the parts of a link, and reads it back.
import ./input { Input, all_inputs }
import ./number { Number, write_number }
import ./position { FoulCount, Fouls }
import ./setup { Setup, ShotClockLeft }
import ./situation { Lead, Situation, TimeLeft, Turn }

pub type Part = game | numbers

// What a link holds. A part that's missing or damaged has its starting values.
pub data Contents { situation: Situation, setup: Setup, damaged: List<Part> }

pub fn write_query(situation: Situation, setup: Setup) -> Href {
  "?game={write_situation(situation)}&numbers={write_setup(setup)}"
}

// A part is none if the link doesn't have it, and that isn't damage.
pub fn read_query(game: Str?, numbers: Str?) -> Contents {
  claim never panics

  situation = if game is some(text) { read_situation(text) } else { Situation {} }
  setup = if numbers is some(text) { read_setup(text) } else { Setup {} }
  var damaged = List<Part>()
  if situation is none { damaged.push(:game) }
  if setup is none { damaged.push(:numbers) }
  Contents { situation: situation else Situation {}, setup: setup else Setup {}, damaged }
}

// Such as "3_20_theirs_full_0_0". The last three are the shot clock, our fouls to give and theirs.
pub fn write_situation(situation: Situation) -> Text {
  shot_clock = if situation.shot_clock is some(left) { "{left}" } else { "full" }
  (turn, fouls) = (situation.turn.name, situation.fouls)
  "{situation.margin}_{situation.seconds}_{turn}_{shot_clock}_{fouls.us}_{fouls.them}"
}

pub fn read_situation(text: Str) -> Situation? {
  spec parts = text.parts('_')
  claim result is none or parts.size is 3 | 6

  // When links had three parts, the shot clock was full and there were no fouls to give.
  claim if parts.size == 3 and result is some(read) {
    read.shot_clock is none and read.fouls == Fouls { us: 0, them: 0 }
  }

  claim never panics

  match text.split('_').list() {
    [margin, seconds, turn] => read_game(margin, seconds, turn)
    [margin, seconds, turn, left, us, them] => Situation {
      ..try read_game(margin, seconds, turn),
      shot_clock: if left == "full" { none } else { try ShotClockLeft.of(try left.to_int()) },
      fouls: Fouls {
        us: try FoulCount.of(try us.to_int()),
        them: try FoulCount.of(try them.to_int()),
      },
    }
    else => none
  }
}

fn read_game(margin: Str, seconds: Str, turn: Str) -> Situation? {
  Situation {
    margin: try Lead.of(try margin.to_int()),
    seconds: try TimeLeft.of(try seconds.to_int()),
    turn: try Turn.from_name(turn),
  }
}

// Every number is written, so that a link means the same even if the defaults change.
pub fn write_setup(setup: Setup) -> Text {
  all_inputs.map(input => write_number(input.value_in(setup))).join("_")
}

// Older links have all but the last number, which is the reset.
const older_size = 19

pub fn read_setup(text: Str) -> Setup? {
  // A link is taken whole or not at all, so no number of a damaged one is left at its default.
  spec parts = text.parts('_')
  claim (result is not none)
    == (parts.size is 19 | 20 and every i, part in parts { fits(all_inputs[i], part) })
  claim if result is some(read) {
    every i, part in parts { tenths_in(part) == some(all_inputs[i].value_in(read).units) }
  }

  // When links had nineteen numbers, a rebound gave a full shot clock.
  claim if parts.size == 19 and result is some(read) { read.timing.reset == read.timing.shot_clock }
  claim never panics

  numbers = text.split('_').list()
  if numbers.size != all_inputs.size and numbers.size != older_size { return none }
  var setup = Setup {}
  for i, number in numbers {
    invariant every done in 0..i {
      tenths_in(parts[done]) == some(all_inputs[done].value_in(setup).units)
    }

    setup = try all_inputs[i].set_in(setup, try read_number(all_inputs[i], number))
  }

  if numbers.size == older_size { setup.timing.reset = setup.timing.shot_clock }
  setup
}

fn read_number(input: Input, text: Str) -> Number? {
  claim (result is not none) == fits(input, text)
  claim if result is some(value) { tenths_in(text) == some(value.units) and input.allows(value) }
  claim never panics

  (whole, some(tenth)) = text.cut('.') else return input.number(try text.to_int())
  if not input.has_tenths() or tenth.size != 1 { return none }
  input.number(try whole.bytes.parse_digits(10), tenth: try tenth[0].to_digit(10))
}

// Only a percentage may have a decimal.
spec fn fits(input: Input, part: [u8]) -> Bool {
  if input is :span(span) {
    return parsed_int(part) is some(seconds) and span.low <= seconds <= span.high
  }

  tenths_in(part) is some(tenths) and 0 <= tenths <= 1000
}

// A part is a whole number, or else digits, a point and one more digit.
spec fn tenths_in(part: [u8]) -> Int? {
  if parsed_int(part) is some(whole) { return whole * 10 }
  point = part.size - 2
  if point < 1 or part[point] != '.' { return none }
  if not every i, c in part { i == point or '0' <= c <= '9' } { return none }
  value_of_digits(part[..point], 10) * 10 + (Int(part[point + 1]) - '0')
}

pub proof fn situation_reads_back(situation: Situation) {
  claim read_situation(write_situation(situation)) == situation
}

pub proof fn setup_reads_back(setup: Setup) {
  claim read_setup(write_setup(setup)) == setup

  spec written = all_inputs.map(input => write_number(input.value_in(setup)))
  prove every i, input in all_inputs {
    fits(input, written[i])
      and tenths_in(written[i]) == some(input.value_in(setup).units)
      and not written[i].has('_')
  } by {
    part_reads_back(input, input.value_in(setup))
  }
}

proof fn part_reads_back(input: Input, value: Number) {
  require input.allows(value)

  spec written = write_number(value)
  claim fits(input, written) and tenths_in(written) == some(value.units) and not written.has('_')
}
