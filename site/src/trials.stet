// Solves the game again with each number a little off, to see which ones the call depends on.
import ./advice { Advice, advise }
import ./input { Input, all_inputs }
import ./setup { Setup }
import ./situation { Situation }
import ./solver { solve }

pub data Trial { value: Int, advice: Advice, changes_call: Bool }

// A trial is none if the number is already at that end of its range.
pub data Pair { input: Input, value: Int, lower: Trial?, higher: Trial?, swing: Int }

pub fn Pair.changes_call(self) -> Bool {
  (@lower?.changes_call else false) or (@higher?.changes_call else false)
}

// The numbers that can change the call come first, and then those that move our chance the most.
pub fn try_all(setup: Setup, situation: Situation) -> List<Pair> {
  usual = advise(solve(setup, situation.seconds), situation)
  var pairs = all_inputs.map(input => {
    lower = try_one(setup, situation, usual, input, -nudge(input))
    higher = try_one(setup, situation, usual, input, nudge(input))
    swing = ((higher?.advice else usual).chance() - (lower?.advice else usual).chance()).abs()
    Pair { input, value: input.value_in(setup), lower, higher, swing }
  })

  pairs.sort_by(pair => (not pair.changes_call(), -pair.swing))
  pairs
}

table nudge(input: Input) -> Int {
  :span(:shot_clock) => 6
  :span(_)           => 1
  else               => 10
}

fn try_one(setup: Setup, situation: Situation, usual: Advice, input: Input, change: Int) -> Trial? {
  value = (input.value_in(setup) + change).clamp(input.low(), input.high())
  if value == input.value_in(setup) { return none }
  advice = advise(solve(try input.set_in(setup, value), situation.seconds), situation)
  Trial { value, advice, changes_call: is_different(advice, usual) }
}

// A toss-up is no reason to change the call, so long as the usual choice is part of it.
fn is_different(advice: Advice, usual: Advice) -> Bool {
  if advice.expects_foul() or usual.expects_foul() {
    return advice.expects_foul() != usual.expects_foul()
  }

  advice.best.choice != usual.best.choice and not advice.is_toss_up_with(usual.best.choice)
}
