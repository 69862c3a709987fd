// A second model of the game, to check the solver against. It shares no rule with the page: it
// looks forward by plain recursion, uses floats, and has no limit on a lead unless it's given one.
import ./position { Choice }
import ./setup { Setup, Team }

pub type Plain { setup: Setup, safe_lead: Int?, known: Map<(Int, Int, Bool), F64> = Map() }

pub fn Plain.new(setup: Setup, safe_lead: Int? = none) -> Plain { Plain { setup, safe_lead } }

// Each method gives the winning chance of the team with the ball, which is ahead by `lead`. Those
// that return a list give it for each choice.
pub data Weighed { choice: Choice, chance: F64 }

pub fn Plain.possession(edit self, left: Int, lead: Int, is_us: Bool) -> F64 {
  if left <= 0 or @is_settled(lead) { return @buzzer(lead, is_us) }
  if @known.get((left, lead, is_us)) is some(chance) { return chance }

  chance = lowest(@early_defenses(left, lead, is_us))
  @known[(left, lead, is_us)] = chance
  chance
}

pub fn Plain.early_defenses(edit self, left: Int, lead: Int, is_us: Bool) -> List<Weighed> {
  if_defended = @defended(left, lead, is_us)
  @defenses(if_defended, left, lead, is_us)
}

pub fn Plain.late_defenses(edit self, left: Int, lead: Int, is_us: Bool) -> List<Weighed> {
  if_defended = highest(@shots(left, lead, is_us))
  @defenses(if_defended, left, lead, is_us)
}

pub fn Plain.defended(edit self, left: Int, lead: Int, is_us: Bool) -> F64 {
  highest(@offenses(left, lead, is_us))
}

pub fn Plain.offenses(edit self, left: Int, lead: Int, is_us: Bool) -> List<Weighed> {
  quick_shots = @shots(left, lead, is_us)

  // A leader dribbles out the game, unless the shot clock ends first.
  if lead > 0 and left <= @setup.timing.shot_clock {
    return [Weighed { choice: :run_clock, chance: 1.0 }] + quick_shots
  }

  if left <= @setup.timing.shot { return quick_shots }
  late = max(left - @setup.timing.shot_clock, 0) + @setup.timing.shot
  [Weighed { choice: :run_clock, chance: lowest(@late_defenses(late, lead, is_us)) }] + quick_shots
}

fn Plain.defenses(edit self, if_defended: F64, left: Int, lead: Int, is_us: Bool) -> List<Weighed> {
  defend = Weighed { choice: :defend, chance: if_defended }
  after = left - min(@setup.timing.foul, @setup.timing.shot)
  if after <= 0 { return [defend] }
  late = if lead < 0 { share(@rates(not is_us).late_foul) } else { 0.0 }
  three_shots = @line(3, after, lead, is_us)
  two_shots = @line(2, after, lead, is_us)
  [defend, Weighed { choice: :foul, chance: late * three_shots + (1.0 - late) * two_shots }]
}

pub fn Plain.shots(edit self, left: Int, lead: Int, is_us: Bool) -> List<Weighed> {
  two = Weighed { choice: :shoot_two, chance: @shot(2, left, lead, is_us) }
  [two, Weighed { choice: :shoot_three, chance: @shot(3, left, lead, is_us) }]
}

fn Plain.shot(edit self, points: Int, left: Int, lead: Int, is_us: Bool) -> F64 {
  team = @rates(is_us)
  needed = @setup.timing.shot
  usual = if points == 2 { team.two } else { team.three }
  makes = share(usual) * F64(min(left, needed)) / F64(needed)
  made = @give_up(left - needed, lead + points, is_us)
  missed = @rebound(team.rebound, left - needed, lead, is_us)
  lost = @give_up(left - needed, lead, is_us)
  loses = share(team.turnover)
  loses * lost + (1.0 - loses) * (makes * made + (1.0 - makes) * missed)
}

pub fn Plain.line(edit self, shots: Int, left: Int, lead: Int, is_us: Bool) -> F64 {
  if @is_settled(lead) { return @buzzer(lead, is_us) }
  highest(@free_throws(shots, left, lead, is_us))
}

pub fn Plain.free_throws(
  edit self,
  shots: Int,
  left: Int,
  lead: Int,
  is_us: Bool,
) -> List<Weighed> {
  team = @rates(is_us)
  makes = share(team.free_throw)
  if shots > 1 {
    made = @line(shots - 1, left, lead + 1, is_us)
    chance = makes * made + (1.0 - makes) * @line(shots - 1, left, lead, is_us)
    return [Weighed { choice: :try_to_make, chance }]
  }

  missed = @rebound(team.free_throw_rebound, left, lead, is_us)
  tried = makes * @give_up(left, lead + 1, is_us) + (1.0 - makes) * missed
  [
    Weighed { choice: :try_to_make, chance: tried },
    Weighed { choice: :miss_on_purpose, chance: missed },
  ]
}

fn Plain.rebound(edit self, rate: Int, left: Int, lead: Int, is_us: Bool) -> F64 {
  after = left - @setup.timing.rebound
  kept = @possession(after, lead, is_us)
  share(rate) * kept + (1.0 - share(rate)) * @give_up(after, lead, is_us)
}

fn Plain.give_up(edit self, left: Int, lead: Int, is_us: Bool) -> F64 {
  1.0 - @possession(left, -lead, not is_us)
}

fn Plain.buzzer(self, lead: Int, is_us: Bool) -> F64 {
  if lead != 0 {
    return if lead > 0 { 1.0 } else { 0.0 }
  }

  share(if is_us { @setup.overtime } else { 100 - @setup.overtime })
}

fn Plain.is_settled(self, lead: Int) -> Bool { @safe_lead is some(safe) and lead.abs() >= safe }

fn Plain.rates(self, is_us: Bool) -> Team {
  if is_us { @setup.us } else { @setup.them }
}

fn share(percent: Int) -> F64 { F64(percent) / 100.0 }

fn highest(choices: [Weighed]) -> F64 { choices.map(it => it.chance).max() else panic("no choice") }

fn lowest(choices: [Weighed]) -> F64 { choices.map(it => it.chance).min() else panic("no choice") }
