// Writes an analysis as the parts of a link, and reads it back.
import ./input { all_inputs }
import ./setup { Setup }
import ./situation { Lead, Situation, TimeLeft, Turn }

// Such as "3_20_theirs".
pub fn write_situation(situation: Situation) -> Text {
  "{situation.margin}_{situation.seconds}_{situation.turn.name}"
}

pub fn read_situation(text: Str) -> Situation? {
  [margin, seconds, turn] = text.split('_').list() else return none
  Situation {
    margin: try Lead.of(try margin.to_int()),
    seconds: try TimeLeft.of(try seconds.to_int()),
    turn: try Turn.from_name(turn),
  }
}

// Every number is written, so that a link means the same even if the defaults change.
pub fn write_setup(setup: Setup) -> Text {
  all_inputs.map(input => "{input.value_in(setup)}").join("_")
}

pub fn read_setup(text: Str) -> Setup? {
  numbers = text.split('_').list()
  if numbers.size != all_inputs.size { return none }
  var setup = Setup {}
  for i, input in all_inputs { setup = try input.set_in(setup, try numbers[i].to_int()) }
  setup
}

test "a link reads back as it was written" (situation: Situation, setup: Setup) {
  expect read_situation(write_situation(situation)) == situation
  expect read_setup(write_setup(setup)) == setup
}

expect write_setup(Setup {}) == "50_33_76_28_14_10_4_50_33_76_28_14_10_4_5_2_1_24_50"

expect ["", "3_20", "13_20_ours", "3_0_ours", "3_2.5_ours", "3_20_mine"].all(
  it => read_situation(it) is none
)

expect read_setup("50_33") is none
expect read_setup("50_33_76_28_14_10_4_50_33_76_28_14_10_4_0_2_1_24_50") is none
