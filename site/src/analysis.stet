// What has been entered, and the answers that follow from it.
import ./advice { advise }
import ./position { max_seconds }
import ./setup { Setup }
import ./situation { Situation }
import ./solver { solve }

pub var situation = Situation {}
pub var setup = Setup {}

// The whole minute is solved at once, so a new score or clock needs only a lookup.
pub live solution = solve(@setup, max_seconds)
pub live advice = advise(@solution, @situation)

pub fn ask(situation: Situation) { @situation = situation }
