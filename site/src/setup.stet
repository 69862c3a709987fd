// What an analyst tells the model about the two teams, and about how long things take.
import ./number { Number }

pub type Percent = Number where 0 <= it <= 100

// A shot or a foul takes at least a second, which is what brings every game to an end.
pub type PlaySeconds = Int where 1 <= it <= 12
pub type ReboundSeconds = Int where 0 <= it <= 5
pub type ShotClock = Int where 14 <= it <= 60
pub type ShotClockLeft = Int where 1 <= it <= 60

pub type Side = us | them

pub fn Side.other(self) -> Side {
  if self == :us { :them } else { :us }
}

pub data Team {
  two: Percent = 50,
  three: Percent = 33,
  free_throw: Percent = 76,
  // The two rebound rates are of the team's own misses.
  rebound: Percent = 28,
  free_throw_rebound: Percent = 14,
  turnover: Percent = 10,
  // How often the team's foul comes too late, and catches a trailing opponent shooting a three.
  late_foul: Percent = 4,
}

pub data Timing {
  shot: PlaySeconds = 5,
  foul: PlaySeconds = 2,
  rebound: ReboundSeconds = 1,
  shot_clock: ShotClock = 24,
  // What an offensive rebound sets the shot clock to.
  reset: ShotClock = 14,
}

// A foul has to get there before the shot does, so it never takes longer than one.
pub fn Timing.time_to_foul(self) -> PlaySeconds { min(@foul, @shot) }

// What a reading of the shot clock counts as. None is a full one, however long that is.
pub fn Timing.counted(self, reading: ShotClockLeft?) -> ShotClockLeft {
  min(reading else @shot_clock, @shot_clock)
}

pub data Setup {
  us: Team = Team {},
  them: Team = Team {},
  timing: Timing = Timing {},
  // Our chance of winning if the game is tied at the buzzer.
  overtime: Percent = 50,
}

pub fn Setup.team(self, side: Side) -> Team {
  if side == :us { @us } else { @them }
}
