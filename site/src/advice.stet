// What the page tells a coach about a situation.
import ./model {
  Chance, certain, defending_hands_over, percentage_point, true_chance, true_chance_after,
}
import ./position { Choice, Position }
import ./setup { Timing }
import ./situation { Situation }
import ./solver { Option, Solution }

// A smaller gap would be shown as none at all.
pub const smallest_edge = percentage_point / 20

pub data Advice {
  options: List<Option>,
  best: Option,
  // The best of the other choices, if there are any.
  runner_up: Option?,
  // Our chance if they foul before we can choose. It's none unless that's their best move.
  fouled_first: Chance?,
} where (runner_up else best).chance <= best.chance

// The three kinds of call, which is what a coach acts on. `words.call` names one, and `colors.call`
// colors it.
pub type Headline = choose(Choice) | expect_foul | nothing_wins

pub fn advise(solution: Solution, situation: Situation) -> Advice {
  require situation.is_in(solution.scope)
  spec setup = solution.setup
  spec here = situation.position(setup.timing)
  claim result.options.map(it => it.choice) == here.choices(setup.timing)
  claim every it in result.options { it.chance == true_chance_after(setup, here, it.choice) }
  claim result.options.has(result.best) and result.best.chance == true_chance(setup, here)
  claim every it in result.options { it.chance <= result.best.chance }

  // An exact tie goes to the choice that's listed first.
  claim every i, it in result.options {
    it.chance < result.best.chance or result.options[..i + 1].has(result.best)
  }

  // The runner-up is the best of the other choices, and is missing only if there are no others.
  claim (result.runner_up is none) == (result.options.size == 1)
  claim if result.runner_up is some(second) {
    result.options.has(second) and second.choice != result.best.choice
  }

  claim if result.runner_up is some(second) {
    every it in result.options {
      it.choice == result.best.choice or it.chance <= second.chance
    }
  }

  // It's a toss-up just when another choice is less than 0.05 percentage points behind.
  claim result.is_toss_up() == any it in result.options {
    it.choice != result.best.choice and (result.best.chance - it.chance) * 10_000 < 5 * certain
  }

  // We expect a foul just when the ball is ours, they have time to foul, and a foul leaves us at
  // least 0.05 percentage points less than our best play.
  spec their_move = Position { ..here, phase: :defense }
  spec if_fouled = true_chance_after(setup, their_move, :foul)
  spec can_foul = situation.turn == :ours and their_move.choices(setup.timing).has(:foul)
  claim result.expects_foul()
    == (can_foul and (result.best.chance - if_fouled) * 10_000 >= 5 * certain)

  // The chance that we announce allows for that foul, however little it gains them.
  claim result.chance()
    == if can_foul { min(if_fouled, result.best.chance) } else { result.best.chance }

  // The headline says that nothing wins just when no choice has any chance.
  spec choices = here.choices(setup.timing)
  claim (result.headline() == :nothing_wins)
    == every choice in choices { true_chance_after(setup, here, choice) == 0 }

  // The harm would be to send a coach to a choice that can't win, or past a better one.
  claim if result.headline() is :choose(named) {
    chance = true_chance_after(setup, here, named)
    choices.has(named)
      and chance > 0
      and every other in choices { true_chance_after(setup, here, other) <= chance }
  }

  // While the leader can outlast the game clock, we're never told to risk our lead on a shot, or
  // given any hope of getting the ball back without a foul.
  spec can_outlast = situation.seconds <= setup.timing.counted(situation.shot_clock)
  claim if can_outlast and situation.turn == :ours and situation.margin > 0 {
    result.best == Option { choice: :run_clock, chance: certain }
  }

  claim if can_outlast and situation.turn == :theirs and situation.margin < 0 {
    every it in result.options { it.choice == :foul or it.chance == 0 }
  }

  // The chance that we announce never counts on them passing up a foul that would help them.
  claim result.chance() == true_chance(setup, opening(situation, setup.timing))
  claim never panics

  // Defending leads straight to their choice, where holding the ball leaves us nothing.
  prove if can_outlast and situation.turn == :theirs and situation.margin < 0 {
    defended = Position { ..here, phase: :offense }
    true_chance_after(setup, defended, :run_clock) == 0
      and solution.best(defended) == Option { choice: :run_clock, chance: 0 }
      and true_chance(setup, defended) == 0
      and true_chance_after(setup, here, :defend) == 0
  }

  // Defending leaves us our best play, so if they can hold us to less, it's by a foul.
  prove if situation.turn == :ours {
    true_chance_after(setup, their_move, :defend) == true_chance(setup, here)
  } by {
    defending_hands_over(setup, their_move)
  }

  prove if situation.turn == :ours {
    solution.best(their_move) is some(move)
      and move.choice is :defend | :foul
      and move.chance == true_chance(setup, their_move)
      and move.chance <= true_chance(setup, here)
  }

  timing = solution.setup.timing
  position = situation.position(timing)
  options = solution.options(position)
  best = solution.best(position) else panic("a situation is never over")
  runner_up = options.filter(it => it.choice != best.choice).max_by(it => it.chance)
  chance = solution.chance(opening(situation, timing))
  Advice {
    options,
    best,
    runner_up,
    fouled_first: if chance != best.chance { chance } else { none },
  }
}

// When the ball is ours, they get the chance to foul before we choose anything.
pub fn opening(situation: Situation, timing: Timing) -> Position {
  position = situation.position(timing)
  if situation.turn == :ours { Position { ..position, phase: :defense } } else { position }
}

pub fn Advice.chance(self) -> Chance { @fouled_first else @best.chance }

// A foul that gains them next to nothing isn't worth giving up our own call for.
pub fn Advice.expects_foul(self) -> Bool { @best.chance - @chance() >= smallest_edge }

pub fn Advice.headline(self) -> Headline {
  claim (result == :expect_foul) == @expects_foul()
  claim if result is :choose(named) { named == @best.choice }

  if @best.chance == 0 { return :nothing_wins }
  if @expects_foul() { :expect_foul } else { :choose(@best.choice) }
}

// How much the best choice gains over the next.
pub fn Advice.edge(self) -> Chance {
  claim result == @best.chance - (@runner_up else @best).chance
  claim never panics

  if @runner_up is some(other) { @best.chance - other.chance } else { 0 }
}

pub fn Advice.is_toss_up(self) -> Bool { @runner_up is not none and @edge() < smallest_edge }
