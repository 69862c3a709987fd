import ./setup { Setup }
import ./solver { solve }

type Clock12 = Int where 1 <= it <= 12

test "each box's chance is the average of the boxes after it" (
  setup: Setup,
  asked: Situation,
  seconds: Clock12,
  turns: List<u8>,
) {
  set_time_limit(120s)
  situation = Situation { ..asked, seconds }
  solution = solve(setup, seconds)
  var fork = root(solution, situation), chance = advise(solution, situation).chance()
  for turn in turns {
    onward = branches(solution, fork)
    if onward.is_empty() { break }
    expect onward.sum(it => it.odds * it.chance) / sure == chance
    taken = onward[Int(turn) % onward.size]
    (fork, chance) = (taken.to, taken.chance)
  }
}
