// How the tree's branches and positions are put into words.
import ./play { Event }
import ./position { Choice, Fouls, Phase, Position }
import ./setup { Side }
import ./tree { Branch }
import ./words

pub fn title(branch: Branch) -> Text {
  match branch.step {
    :chose(:foul) if branch.from.has_foul_to_give() =>
      "{team(branch.from.chooser())} use a foul to give"
    :chose(choice) => "{team(branch.from.chooser())} {verb(choice, branch.from.phase)}"
    :happened(event) => happening(event, branch.from.ball)
  }
}

// Says where luck leads, or how a choice compares with the best one.
pub fn note(branch: Branch, best: Branch) -> Text {
  if branch.step is :happened(_) { return state(branch.to.position) }
  chooser = branch.from.chooser()
  if branch == best {
    return "{if chooser == :us { "Our" } else { "Their" }} best choice"
  }

  if branch.chance == best.chance { return "Just as good" }
  "Costs {chooser.name} {words.percent((branch.chance - best.chance).abs())} of games"
}

pub fn state(position: Position) -> Text {
  if position.is_over() { return ending(position) }
  var parts: List<Text> = [
    words.score(position.margin),
    words.clock(position.seconds),
    ball(position),
  ]
  if position.shot_clock is some(left) { parts.push(words.shot_clock(left)) }
  if position.fouls != Fouls {} { parts.push(words.fouls_to_give(position.fouls)) }
  parts.join(" · ")
}

fn ending(position: Position) -> Text {
  if position.seconds > 0 { return "{words.score(position.margin)}, which settles it" }
  if position.margin == 0 { return "Overtime" }
  "We {if position.margin > 0 { "win" } else { "lose" }} by {position.margin.abs()}"
}

fn ball(position: Position) -> Text {
  shooter = team(position.ball).lower_ascii()
  match position.phase {
    :one_free_throw => "{shooter} shoot one"
    :two_free_throws => "{shooter} shoot two"
    :three_free_throws => "{shooter} shoot three"
    else => "{whose(position.ball)} ball"
  }
}

fn team(side: Side) -> Str {
  if side == :us { "We" } else { "They" }
}

fn whose(side: Side) -> Str {
  if side == :us { "our" } else { "their" }
}

table verb(choice: Choice, phase: Phase) -> Str {
  :defend          | _        => "defend"
  :foul            | _        => "foul"
  :run_clock       | _        => "run down the clock"
  :shoot_two       | :offense => "take a quick two"
  :shoot_two       | _        => "take a late two"
  :shoot_three     | :offense => "take a quick three"
  :shoot_three     | _        => "take a late three"
  :try_to_make     | _        => "try to make it"
  :miss_on_purpose | _        => "miss on purpose"
}

table happening(event: Event, shooter: Side) -> Text {
  :no_foul           | _ => "No foul"
  :clock_run_down    | _ => "The clock runs"
  :fouled            | _ => "Clean foul"
  :foul_to_give      | _ => "Foul to give, no free throws"
  :fouled_on_three   | _ => "Late foul, on a three"
  :made_two          | _ => "The two is good"
  :made_three        | _ => "The three is good"
  :made_free_throw   | _ => "Free throw is good"
  :missed            | _ => "No good"
  :offensive_rebound | _ => "Miss, {whose(shooter)} rebound"
  :defensive_rebound | _ => "Miss, {whose(shooter.other())} rebound"
  :turnover          | _ => "Turnover"
}
