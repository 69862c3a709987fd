// A second model of the game, to check the solver against. It shares no rule with the page: it
// looks forward by plain recursion, uses floats, and has no limit on a lead unless it's given one.
import ./position { Choice }
import ./setup { Percent, Setup, Team }

pub type Plain { setup: Setup, safe_lead: Int?, known: Map<Moment, F64> = Map() }

pub fn Plain.new(setup: Setup, safe_lead: Int? = none) -> Plain { Plain { setup, safe_lead } }

// The game as the team with the ball sees it. Here the shot clock is never switched off.
pub data Moment {
  left: Int,
  shot_clock: Int,
  lead: Int,
  is_us: Bool,
  our_fouls: Int,
  their_fouls: Int,
}

// Each method gives the winning chance of the team with the ball. Those that return a list give it
// for each choice.
pub data Weighed { choice: Choice, chance: F64 }

pub fn Plain.possession(edit self, now: Moment) -> F64 {
  if now.left <= 0 or @is_settled(now.lead) { return @buzzer(now) }
  if @known.get(now) is some(chance) { return chance }

  chance = lowest(@early_defenses(now))
  @known[now] = chance
  chance
}

pub fn Plain.early_defenses(edit self, now: Moment) -> List<Weighed> {
  if_defended = @defended(now)
  @defenses(if_defended, now)
}

pub fn Plain.late_defenses(edit self, now: Moment) -> List<Weighed> {
  if_defended = highest(@shots(now))
  @defenses(if_defended, now)
}

pub fn Plain.defended(edit self, now: Moment) -> F64 { highest(@offenses(now)) }

pub fn Plain.offenses(edit self, now: Moment) -> List<Weighed> {
  quick_shots = @shots(now)

  // A leader dribbles out the game, unless the shot clock ends first.
  if now.lead > 0 and now.left <= now.shot_clock {
    return [Weighed { choice: :run_clock, chance: 1.0 }] + quick_shots
  }

  spare = min(now.left, now.shot_clock) - @setup.timing.shot
  if spare <= 0 { return quick_shots }
  [Weighed { choice: :run_clock, chance: lowest(@late_defenses(now.after(spare))) }] + quick_shots
}

fn Plain.defenses(edit self, if_defended: F64, now: Moment) -> List<Weighed> {
  defend = Weighed { choice: :defend, chance: if_defended }
  fouled = now.after(min(@setup.timing.foul, @setup.timing.shot))
  if fouled.left <= 0 or fouled.shot_clock < 0 { return [defend] }
  late = if now.lead < 0 { share(@rates(not now.is_us).late_foul) } else { 0.0 }
  has_one = (if now.is_us { now.their_fouls } else { now.our_fouls }) > 0
  whistled = if not has_one {
    fouled
  } else if now.is_us {
    Moment { ..fouled, their_fouls: now.their_fouls - 1 }
  } else {
    Moment { ..fouled, our_fouls: now.our_fouls - 1 }
  }

  clean = if has_one {
    @possession(Moment { ..whistled, shot_clock: max(whistled.shot_clock, @reset()) })
  } else {
    @line(2, whistled)
  }

  [defend, Weighed { choice: :foul, chance: late * @line(3, whistled) + (1.0 - late) * clean }]
}

pub fn Plain.shots(edit self, now: Moment) -> List<Weighed> {
  two = Weighed { choice: :shoot_two, chance: @shot(2, now) }
  [two, Weighed { choice: :shoot_three, chance: @shot(3, now) }]
}

fn Plain.shot(edit self, points: Int, now: Moment) -> F64 {
  team = @rates(now.is_us)
  needed = @setup.timing.shot
  available = min(needed, min(now.left, now.shot_clock))
  usual = if points == 2 { team.two } else { team.three }
  makes = share(usual) * F64(available) / F64(needed)
  released = now.after(available)
  made = @give_up(released.scoring(points))
  missed = @rebound(team.rebound, released)
  lost = @give_up(released)
  loses = share(team.turnover)
  loses * lost + (1.0 - loses) * (makes * made + (1.0 - makes) * missed)
}

pub fn Plain.line(edit self, shots: Int, now: Moment) -> F64 {
  if @is_settled(now.lead) { return @buzzer(now) }
  highest(@free_throws(shots, now))
}

pub fn Plain.free_throws(edit self, shots: Int, now: Moment) -> List<Weighed> {
  team = @rates(now.is_us)
  makes = share(team.free_throw)
  if shots > 1 {
    made = @line(shots - 1, now.scoring(1))
    chance = makes * made + (1.0 - makes) * @line(shots - 1, now)
    return [Weighed { choice: :try_to_make, chance }]
  }

  missed = @rebound(team.free_throw_rebound, now)
  tried = makes * @give_up(now.scoring(1)) + (1.0 - makes) * missed
  [
    Weighed { choice: :try_to_make, chance: tried },
    Weighed { choice: :miss_on_purpose, chance: missed },
  ]
}

fn Plain.rebound(edit self, rate: Percent, now: Moment) -> F64 {
  caught = now.after(@setup.timing.rebound)
  kept = @possession(Moment { ..caught, shot_clock: @reset() })
  share(rate) * kept + (1.0 - share(rate)) * @give_up(caught)
}

fn Plain.give_up(edit self, now: Moment) -> F64 {
  full = @setup.timing.shot_clock
  1.0 - @possession(Moment { ..now, shot_clock: full, lead: -now.lead, is_us: not now.is_us })
}

fn Plain.buzzer(self, now: Moment) -> F64 {
  if now.lead != 0 {
    return if now.lead > 0 { 1.0 } else { 0.0 }
  }

  share(if now.is_us { @setup.overtime } else { 100 - @setup.overtime })
}

fn Moment.after(self, seconds: Int) -> Moment {
  Moment { ..self, left: @left - seconds, shot_clock: @shot_clock - seconds }
}

fn Moment.scoring(self, points: Int) -> Moment { Moment { ..self, lead: @lead + points } }

fn Plain.reset(self) -> Int { min(@setup.timing.reset, @setup.timing.shot_clock) }

fn Plain.is_settled(self, lead: Int) -> Bool { @safe_lead is some(safe) and lead.abs() >= safe }

fn Plain.rates(self, is_us: Bool) -> Team {
  if is_us { @setup.us } else { @setup.them }
}

fn share(percent: Percent) -> F64 { F64(percent) / 100.0 }

fn highest(choices: [Weighed]) -> F64 { choices.map(it => it.chance).max() else panic("no choice") }

fn lowest(choices: [Weighed]) -> F64 { choices.map(it => it.chance).min() else panic("no choice") }
