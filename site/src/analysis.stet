// What has been entered, and the answers that follow from it.
import router
import ./advice { advise }
import ./input { Input }
import ./link
import ./number { Number }
import ./position { max_seconds }
import ./scope { Scope }
import ./setup { Setup }
import ./situation { Situation }
import ./solver { solve }

// The link that the page was opened with, which never changes.
pub var opened = link.read_query(router.query("game"), router.query("numbers"))

pub var situation = @opened.situation
pub var setup = @opened.setup

// The whole minute is solved at once, so a new score or clock needs only a lookup.
live scope = Scope { ..@situation.scope(), seconds: max_seconds }
pub live solution = solve(@setup, @scope)
pub live advice = advise(@solution, @situation)

pub fn ask(situation: Situation) { @situation = situation }

// A value that isn't allowed changes nothing.
pub fn enter(input: Input, value: Number) {
  if input.set_in(@setup, value) is some(changed) { @setup = changed }
}

pub fn use_setup(setup: Setup) { @setup = setup }
