// A second model of the game, to check the solver against. It shares no rule with the page: it
// looks forward by plain recursion, uses floats, and has no limit on a lead.
import ./setup { Setup, Team }

pub type Plain { setup: Setup, known: Map<(Int, Int, Bool), F64> = Map() }

pub fn Plain.new(setup: Setup) -> Plain { Plain { setup } }

// Each method gives the winning chance of the team with the ball, which is ahead by `lead`.
pub fn Plain.possession(edit self, left: Int, lead: Int, is_us: Bool) -> F64 {
  if left <= 0 { return @buzzer(lead, is_us) }
  if @known.get((left, lead, is_us)) is some(chance) { return chance }

  if_defended = @defended(left, lead, is_us)
  chance = @unless_fouled(if_defended, left, lead, is_us)
  @known[(left, lead, is_us)] = chance
  chance
}

pub fn Plain.defended(edit self, left: Int, lead: Int, is_us: Bool) -> F64 {
  // A leader dribbles out the game, unless the shot clock ends first.
  if lead > 0 and left <= @setup.timing.shot_clock { return 1.0 }

  quick_shot = @best_shot(left, lead, is_us)
  if left <= @setup.timing.shot { return quick_shot }
  late = max(left - @setup.timing.shot_clock, 0) + @setup.timing.shot
  last_shot = @best_shot(late, lead, is_us)
  max(quick_shot, @unless_fouled(last_shot, late, lead, is_us))
}

fn Plain.unless_fouled(edit self, if_defended: F64, left: Int, lead: Int, is_us: Bool) -> F64 {
  after = left - min(@setup.timing.foul, @setup.timing.shot)
  if after <= 0 { return if_defended }
  late = if lead < 0 { share(@rates(not is_us).late_foul) } else { 0.0 }
  three_shots = @line(3, after, lead, is_us)
  two_shots = @line(2, after, lead, is_us)
  min(if_defended, late * three_shots + (1.0 - late) * two_shots)
}

fn Plain.best_shot(edit self, left: Int, lead: Int, is_us: Bool) -> F64 {
  two = @shot(2, left, lead, is_us)
  max(two, @shot(3, left, lead, is_us))
}

pub fn Plain.shot(edit self, points: Int, left: Int, lead: Int, is_us: Bool) -> F64 {
  team = @rates(is_us)
  needed = @setup.timing.shot
  usual = if points == 2 { team.two } else { team.three }
  makes = share(usual * min(left, needed) / needed)
  made = @give_up(left - needed, lead + points, is_us)
  missed = @rebound(team.rebound, left - needed, lead, is_us)
  lost = @give_up(left - needed, lead, is_us)
  loses = share(team.turnover)
  loses * lost + (1.0 - loses) * (makes * made + (1.0 - makes) * missed)
}

pub fn Plain.line(edit self, shots: Int, left: Int, lead: Int, is_us: Bool) -> F64 {
  team = @rates(is_us)
  makes = share(team.free_throw)
  if shots > 1 {
    made = @line(shots - 1, left, lead + 1, is_us)
    return makes * made + (1.0 - makes) * @line(shots - 1, left, lead, is_us)
  }

  missed = @rebound(team.free_throw_rebound, left, lead, is_us)
  max(missed, makes * @give_up(left, lead + 1, is_us) + (1.0 - makes) * missed)
}

fn Plain.rebound(edit self, rate: Int, left: Int, lead: Int, is_us: Bool) -> F64 {
  after = left - @setup.timing.rebound
  kept = @possession(after, lead, is_us)
  share(rate) * kept + (1.0 - share(rate)) * @give_up(after, lead, is_us)
}

fn Plain.give_up(edit self, left: Int, lead: Int, is_us: Bool) -> F64 {
  1.0 - @possession(left, -lead, not is_us)
}

fn Plain.buzzer(self, lead: Int, is_us: Bool) -> F64 {
  if lead != 0 {
    return if lead > 0 { 1.0 } else { 0.0 }
  }

  share(if is_us { @setup.overtime } else { 100 - @setup.overtime })
}

fn Plain.rates(self, is_us: Bool) -> Team {
  if is_us { @setup.us } else { @setup.them }
}

fn share(percent: Int) -> F64 { F64(percent) / 100.0 }
