// A moment in the game, and the choices that a coach has there.
import ./setup { ShotClockLeft, Side, Timing }

pub const max_seconds = 60

// A lead this large counts as a win, which keeps the number of positions finite.
pub const safe_lead = 25

pub type Seconds = Int where 0 <= it <= max_seconds

// Our score minus theirs. A three can carry a lead two points past the safe one.
pub type Margin = Int where -safe_lead - 2 <= it <= safe_lead + 2

// While the clock stands still, play only moves up this list.
pub type Phase =
  | must_shoot    // The clock has been run down, and the offense picks its shot.
  | late_defense  // The clock has been run down, and the defense may still foul.
  | offense
  | defense  // A possession begins here, with the defense's choice.
  | one_free_throw
  | two_free_throws
  | three_free_throws

pub fn Phase.is_at_line(self) -> Bool {
  self is :one_free_throw | :two_free_throws | :three_free_throws
}

pub type Choice =
  | defend
  | foul
  | run_clock
  | shoot_two
  | shoot_three
  | try_to_make
  | miss_on_purpose

pub const max_fouls = 2

pub type FoulCount = Int where 0 <= it <= max_fouls

// How many fouls each team has to give.
pub data Fouls { us: FoulCount = 0, them: FoulCount = 0 }

pub fn Fouls.of(self, side: Side) -> FoulCount {
  if side == :us { @us } else { @them }
}

pub fn Fouls.with_count(self, side: Side, count: FoulCount) -> Fouls {
  if side == :us { Fouls { ..self, us: count } } else { Fouls { ..self, them: count } }
}

pub data Position {
  seconds: Seconds,
  margin: Margin,
  ball: Side,
  phase: Phase,
  // It's none while it's switched off.
  shot_clock: ShotClockLeft? = none,
  fouls: Fouls = Fouls {},
}

// As in an arena, the shot clock is off at the line, and when it can't end before the game does.
pub fn shot_clock_if_on(left: Int, seconds: Seconds, phase: Phase) -> ShotClockLeft? {
  if phase.is_at_line() or left >= seconds { none } else { left }
}

// How long the team with the ball has to get a shot away.
pub fn Position.lower_clock(self) -> Seconds { min(@shot_clock else @seconds, @seconds) }

pub fn Position.is_over(self) -> Bool { @seconds == 0 or @margin.abs() >= safe_lead }

// Of the team without the ball.
pub fn Position.has_foul_to_give(self) -> Bool { @fouls.of(@ball.other()) > 0 }

pub fn Position.chooser(self) -> Side {
  if @phase is :defense | :late_defense { @ball.other() } else { @ball }
}

// Counts down as the game goes on, even while the clock stands still.
pub fn Position.stage(self) -> Int { @seconds * Phase.all.size + Int(@phase) }

// The team with the ball is ahead, and the shot clock won't make it shoot.
pub fn Position.can_hold_ball(self) -> Bool {
  is_ahead = if @ball == :us { @margin > 0 } else { @margin < 0 }
  is_ahead and @phase == :offense and @lower_clock() == @seconds
}

// Where two choices are equally good, the earlier one is recommended.
pub fn Position.choices(self, timing: Timing) -> List<Choice> {
  claim result.is_empty() == @is_over()
  claim every choice: Choice { result.has(choice) == is_allowed(self, timing, choice) }

  // No choice is listed twice, and they're always in the order of the type Choice.
  claim every later in 0..result.size {
    every earlier in 0..later { Int(result[earlier]) < Int(result[later]) }
  }

  // Only the team without the ball defends or fouls, and only the team with it does anything else.
  claim every choice in result { (@chooser() != @ball) == (choice is :defend | :foul) }

  if @is_over() { return [] }
  to_foul = timing.time_to_foul()
  match @phase {
    :defense | :late_defense if @seconds > to_foul and @lower_clock() >= to_foul => [:defend, :foul]
    :defense | :late_defense => [:defend]
    :offense if @lower_clock() > timing.shot or @can_hold_ball() => [
      :run_clock, :shoot_two, :shoot_three,
    ]
    :offense | :must_shoot => [:shoot_two, :shoot_three]
    :one_free_throw => [:try_to_make, :miss_on_purpose]
    :two_free_throws | :three_free_throws => [:try_to_make]
  }
}

// When each choice is on offer, as README.md has it. This calls none of the code that it checks.
spec fn is_allowed(position: Position, timing: Timing, choice: Choice) -> Bool {
  (seconds, phase) = (position.seconds, position.phase)
  shot_clock = position.shot_clock else seconds
  lead = if position.ball == :us { position.margin } else { -position.margin }
  if seconds == 0 or lead >= 25 or lead <= -25 { return false }
  match choice {
    :defend => phase is :defense | :late_defense
    :foul => phase is :defense | :late_defense
      and (seconds > timing.foul or seconds > timing.shot)
      and (shot_clock >= timing.foul or shot_clock >= timing.shot)
    :run_clock => phase == :offense
      and ((seconds > timing.shot and shot_clock > timing.shot)
        or (lead > 0 and seconds <= shot_clock))
    :shoot_two | :shoot_three => phase is :offense | :must_shoot
    :try_to_make => phase is :one_free_throw | :two_free_throws | :three_free_throws
    :miss_on_purpose => phase == :one_free_throw
  }
}
