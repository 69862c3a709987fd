// Solves the game again with each number a little off, to see which ones the call depends on.
import ./advice { Advice, advise, smallest_edge }
import ./input { Input, all_inputs }
import ./model { certain, true_chance, true_chance_after }
import ./number { Number }
import ./setup { Setup }
import ./situation { Situation }
import ./solver { solve }

// A trial is marked if its change flips the call, which `earns_mark` decides.
pub data Trial { value: Number, advice: Advice, is_marked: Bool }

// A trial is none if the number is already at that end of its range.
pub data Pair { input: Input, value: Number, lower: Trial?, higher: Trial?, swing: Int }

pub fn Pair.is_marked(self) -> Bool {
  (@lower?.is_marked else false) or (@higher?.is_marked else false)
}

// The marked numbers come first, and then those that move our chance the most.
pub fn try_all(setup: Setup, situation: Situation) -> List<Pair> {
  claim is_permutation(result.map(pair => pair.input), all_inputs)
  spec announced = advise(solve(setup, situation.scope()), situation)
  claim every pair in result { is_right_pair(setup, situation, announced, pair) }

  // The harm would be to say that the call holds, above a change that takes away every chance or
  // gives a lost game one.
  claim every pair in result {
    is_marked_if_decisive(setup, situation, pair.input, pair.lower)
      and is_marked_if_decisive(setup, situation, pair.input, pair.higher)
  }

  // The page shows only the top of the list, so the order is what keeps a flip from being hidden.
  claim every later in 0..result.size {
    every earlier in 0..later { may_come_before(result[earlier], result[later]) }
  }

  claim never panics

  usual = advise(solve(setup, situation.scope()), situation)
  pairs = all_inputs.map(input => try_both(setup, situation, usual, input))
  prove pairs.map(pair => pair.input) == all_inputs
  ranked(pairs)
}

// The same, for a page that has no worker. With fouls to give it takes seconds, so the page gets a
// turn after each number. The page passes the advice that it has from solving the whole minute, and
// it's only tested that this meets the claim's condition.
pub fn try_all_with_pauses(setup: Setup, situation: Situation, usual: Advice) -> List<Pair> {
  claim if usual == advise(solve(setup, situation.scope()), situation) {
    result == try_all(setup, situation)
  }

  var pairs = List<Pair>()
  for input in all_inputs {
    pairs.push(try_both(setup, situation, usual, input))
    await sleep(10ms)
  }

  ranked(pairs)
}

fn try_both(setup: Setup, situation: Situation, usual: Advice, input: Input) -> Pair {
  value = input.value_in(setup)
  lower = try_one(setup, situation, usual, input, max(value - nudge(input), Number(input.low())))
  higher = try_one(setup, situation, usual, input, min(value + nudge(input), Number(input.high())))
  swing = ((higher?.advice else usual).chance() - (lower?.advice else usual).chance()).abs()
  Pair { input, value, lower, higher, swing }
}

fn ranked(pairs: [Pair]) -> List<Pair> {
  sorted = pairs.sorted_by(pair => (not pair.is_marked(), -pair.swing))

  // The sort moves the rows, and so the inputs, without losing any.
  proof permutation_map(sorted, pairs, pair => pair.input)
  sorted
}

table nudge(input: Input) -> Number {
  :span(:shot_clock | :reset) => 6
  :span(_)                    => 1
  else                        => 10
}

fn try_one(
  setup: Setup,
  situation: Situation,
  usual: Advice,
  input: Input,
  value: Number,
) -> Trial? {
  require input.allows(value)
  claim is_right_trial(setup, situation, usual, input, value, result)

  if value == input.value_in(setup) { return none }
  advice = advise(solve(try input.set_in(setup, value), situation.scope()), situation)
  Trial { value, advice, is_marked: earns_mark(advice, usual) }
}

// This is the whole rule for a mark. "Nothing wins" goes by our choices' own chances, so a trial
// that reads 0% only because they would foul first hasn't come to that.
fn earns_mark(advice: Advice, usual: Advice) -> Bool {
  if (advice.headline() == :nothing_wins) != (usual.headline() == :nothing_wins) { return true }
  if advice.expects_foul() or usual.expects_foul() {
    return advice.expects_foul() != usual.expects_foul()
  }

  if advice.best.choice == usual.best.choice { return false }

  // A toss-up is no reason to change the call, so long as the usual choice is part of it. One
  // that's no longer on offer counts as winning nothing.
  if_kept = advice.options.first_where(it => it.choice == usual.best.choice)?.chance else 0
  not advice.is_toss_up() or advice.best.chance - if_kept >= smallest_edge
}

// The rest is for the claims above, and is never run.

spec fn may_come_before(first: Pair, second: Pair) -> Bool {
  if has_mark(first) != has_mark(second) { has_mark(first) } else { first.swing >= second.swing }
}

spec fn has_mark(pair: Pair) -> Bool {
  (pair.lower is some(lower) and lower.is_marked)
    or (pair.higher is some(higher) and higher.is_marked)
}

spec fn is_marked_if_decisive(
  setup: Setup,
  situation: Situation,
  input: Input,
  trial: Trial?,
) -> Bool {
  tried = trial else return true
  changed = input.set_in(setup, tried.value) else return false
  tried.is_marked or is_lost(changed, situation) == is_lost(setup, situation)
}

spec fn is_lost(setup: Setup, situation: Situation) -> Bool {
  true_chance(setup, situation.position(setup.timing)) == 0
}

// A percentage is tried ten points either way, the shot clock and its reset six seconds, and any
// other time one.
spec fn is_right_pair(setup: Setup, situation: Situation, usual: Advice, pair: Pair) -> Bool {
  input = pair.input
  step: Number = if input is :span(:shot_clock | :reset) {
    6
  } else if input is :span(_) {
    1
  } else {
    10
  }

  lower = max(pair.value - step, Number(input.low()))
  higher = min(pair.value + step, Number(input.high()))
  swing = (pair.higher?.advice else usual).chance() - (pair.lower?.advice else usual).chance()
  pair.value == input.value_in(setup)
    and is_right_trial(setup, situation, usual, input, lower, pair.lower)
    and is_right_trial(setup, situation, usual, input, higher, pair.higher)
    and pair.swing == swing.abs()
}

// A trial has the advice for the game with just that one number changed.
spec fn is_right_trial(
  setup: Setup,
  situation: Situation,
  usual: Advice,
  input: Input,
  value: Number,
  trial: Trial?,
) -> Bool {
  if value == input.value_in(setup) { return trial is none }
  tried = trial else return false
  changed = input.set_in(setup, value) else return false
  tried.value == value
    and tried.advice == advise(solve(changed, situation.scope()), situation)
    and tried.is_marked == should_mark(changed, situation, usual, tried.advice)
}

// A trial is marked if "Nothing wins" or "Expect a foul" comes or goes, if a coach would lose 0.05
// percentage points or more by keeping to the usual choice, or if there's only one choice left and
// it's another.
spec fn should_mark(changed: Setup, situation: Situation, usual: Advice, advice: Advice) -> Bool {
  if is_lost(changed, situation) != (usual.best.chance == 0) { return true }
  if usual.expects_foul() or advice.expects_foul() {
    return usual.expects_foul() != advice.expects_foul()
  }

  here = situation.position(changed.timing)
  loss = true_chance(changed, here) - true_chance_after(changed, here, usual.best.choice)
  choices = here.choices(changed.timing)
  loss * 10_000 >= 5 * certain or (choices.size == 1 and choices[0] != usual.best.choice)
}
