import ./scope { Scope }
import ./setup { Setup }
import ./solver { solve }

type Clock12 = Int where 1 <= it <= 12

test "each box's chance is the average of the boxes after it" (
  setup: Setup,
  asked: Situation,
  seconds: Clock12,
  turns: List<u8>,
) {
  set_time_limit(120s)
  situation = Situation { ..asked, seconds }
  solution = solve(setup, situation.scope())
  var fork = root(solution, situation), chance = advise(solution, situation).chance()
  for turn in turns {
    onward = branches(solution, fork)
    if onward.is_empty() { break }
    rounded_down = onward.sum(it => it.odds * it.chance) / sure
    can_win = onward.any(it => it.odds > 0 and it.chance > 0)
    expect chance == if can_win { max(rounded_down, 1) } else { 0 }
    taken = onward[Int(turn) % onward.size]
    (fork, chance) = (taken.to, taken.chance)
  }
}

test "the rolls are shared out by the odds" {
  position = Position { seconds: 9, margin: 0, ball: :us, phase: :two_free_throws }
  onward = branches(solve(Setup {}, Scope { seconds: 9 }), Fork { position, chosen: :try_to_make })
  expect rolled(onward, 0)?.step == Step.happened(:made_free_throw)
  expect rolled(onward, 759_999_999)?.step == Step.happened(:made_free_throw)
  expect rolled(onward, 760_000_000)?.step == Step.happened(:missed)
  expect rolled(onward, 999_999_999)?.step == Step.happened(:missed)
}
