import ./helpers { at }
import ./tree { Fork, Step }

fn box(step: Step, ball: Side, phase: Phase, chance: Int = 0) -> Branch {
  from = at(9, 0, ball, phase)
  Branch { step, from, to: Fork { position: from }, chance, odds: 0 }
}

test state {
  at(9, 3, :them, :defense)           => "Up 3 · 0:09 · their ball"
  at(60, 0, :us, :must_shoot)         => "Tied · 1:00 · our ball"
  at(9, -3, :us, :one_free_throw)     => "Down 3 · 0:09 · we shoot one"
  at(9, 3, :them, :two_free_throws)   => "Up 3 · 0:09 · they shoot two"
  at(9, 3, :them, :three_free_throws) => "Up 3 · 0:09 · they shoot three"
  at(1, 25, :them, :defense)          => "Up 25, which settles it"
  at(0, 25, :them, :defense)          => "We win by 25"
  at(0, -1, :us, :defense)            => "We lose by 1"
  at(0, 0, :us, :defense)             => "Overtime"
}

test "the state adds a shot clock that's on, and any fouls to give" {
  position = Position { ..at(30, 0, :us, :defense), shot_clock: 9 }
  expect state(position) == "Tied · 0:30 · our ball · 9 s on the shot clock"
  expect state(Position { ..position, fouls: Fouls { us: 2, them: 1 } })
    == "Tied · 0:30 · our ball · 9 s on the shot clock · we have 2 fouls to give, they have 1"
  expect state(Position { ..at(9, 1, :us, :one_free_throw), fouls: Fouls { them: 1 } })
    == "Up 1 · 0:09 · we shoot one · they have 1 foul to give"
  expect state(Position { ..at(0, 1, :us, :defense), fouls: Fouls { them: 1 } }) == "We win by 1"
}

test "a choice is named with the team that makes it" {
  for (choice, phase, expected) in [
    (Choice.defend, Phase.defense, "We defend"),
    (Choice.foul, Phase.late_defense, "We foul"),
    (Choice.run_clock, Phase.offense, "They run down the clock"),
    (Choice.shoot_two, Phase.offense, "They take a quick two"),
    (Choice.shoot_three, Phase.offense, "They take a quick three"),
    (Choice.shoot_two, Phase.must_shoot, "They take a late two"),
    (Choice.shoot_three, Phase.must_shoot, "They take a late three"),
    (Choice.try_to_make, Phase.one_free_throw, "They try to make it"),
    (Choice.miss_on_purpose, Phase.one_free_throw, "They miss on purpose"),
  ] {
    expect title(box(:chose(choice), :them, phase)) == expected
  }
}

test "each event has its own words" {
  expect Event.all.map(event => title(box(:happened(event), :us, :offense))) == [
    "No foul",
    "The clock runs",
    "Clean foul",
    "Foul to give, no free throws",
    "Late foul, on a three",
    "The two is good",
    "The three is good",
    "Free throw is good",
    "No good",
    "Miss, our rebound",
    "Miss, their rebound",
    "Turnover",
  ]
}

test "a choice is compared with the best one, from the side of the team that makes it" {
  best = box(:chose(:shoot_three), :them, :offense, chance: 400_000_000)
  level = Branch { ..best, step: :chose(:shoot_two) }
  expect note(best, best) == "Their best choice"
  expect note(level, best) == "Just as good"
  expect note(Branch { ..level, chance: 425_000_000 }, best) == "Costs them 2.5% of games"
}
