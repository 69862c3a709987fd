// How numbers and choices are put into words.
import ./advice { Advice }
import ./model { Chance, certain, percentage_point }
import ./position { Choice, Fouls, Phase }

pub fn clock(seconds: Int) -> Text { "{seconds / 60}:{(seconds % 60).zero_pad(2)}" }

pub fn score(margin: Int) -> Text {
  if margin == 0 { return "Tied" }
  if margin > 0 { "Up {margin}" } else { "Down {-margin}" }
}

pub fn shot_clock(left: Int) -> Text { "{left} s on the shot clock" }

pub table fouls_to_give(fouls: Fouls) -> Text {
  Fouls { us: 0, them: 0 } => "no fouls to give"
  Fouls { us, them: 0 }    => "we have {us.with_noun("foul", "fouls")} to give"
  Fouls { us: 0, them }    => "they have {them.with_noun("foul", "fouls")} to give"
  Fouls { us, them }       => "we have {us.with_noun("foul", "fouls")} to give, they have {them}"
}

// Only a sure thing is shown as 100% or 0%.
pub fn percent(chance: Chance) -> Text {
  if chance == 0 { return "0%" }
  if chance == certain { return "100%" }
  match tenths(chance) {
    0 => "<0.1%"
    1000 => ">99.9%"
    else => "{points(chance)}%"
  }
}

// The same for a small space, in whole numbers and with no sign.
pub fn short_percent(chance: Chance) -> Text {
  rounded = (chance + percentage_point / 2) / percentage_point
  if rounded == 0 and chance > 0 { return "<1" }
  if rounded == 100 and chance < certain { ">99" } else { "{rounded}" }
}

// A chance, or the gap between two, in percentage points.
pub fn points(chance: Chance) -> Text { "{tenths(chance) / 10}.{tenths(chance) % 10}" }

fn tenths(chance: Chance) -> Int { (chance + percentage_point / 20) / (percentage_point / 10) }

// For the width of a bar.
pub fn unrounded_percent(chance: Chance) -> F64 { F64(chance) / F64(percentage_point) }

pub fn call(advice: Advice, phase: Phase) -> Str {
  match advice.headline() {
    :choose(chosen) => choice(chosen, phase)
    :expect_foul => "Expect a foul"
    :nothing_wins => "Nothing wins"
  }
}

pub fn choice_or_toss_up(clear: Choice?, phase: Phase) -> Str {
  if clear is some(chosen) { choice(chosen, phase) } else { "Toss-up" }
}

pub table choice(chosen: Choice, phase: Phase) -> Str {
  :defend          | _        => "Defend"
  :foul            | _        => "Foul"
  :run_clock       | _        => "Run down the clock"
  :shoot_two       | :offense => "Quick two"
  :shoot_two       | _        => "Late two"
  :shoot_three     | :offense => "Quick three"
  :shoot_three     | _        => "Late three"
  :try_to_make     | _        => "Try to make it"
  :miss_on_purpose | _        => "Miss on purpose"
}

expect [60, 20, 5].map(it => clock(it)) == ["1:00", "0:20", "0:05"]
expect [3, 0, -2].map(it => score(it)) == ["Up 3", "Tied", "Down 2"]
expect percent(851_499_999) == "85.1%" and percent(851_500_000) == "85.2%"
expect percent(0) == "0%" and percent(1) == "<0.1%" and percent(500_000) == "0.1%"
expect percent(certain) == "100%" and percent(certain - 1) == ">99.9%"

expect [874_999_999, 875_000_000].map(it => short_percent(it)) == ["87", "88"]
expect [0, 1, certain - 1, certain].map(it => short_percent(it)) == ["0", "<1", ">99", "100"]
