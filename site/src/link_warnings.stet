// Warns of each part of the opened link that couldn't be read.
import widgets/toasts
import ./analysis
import ./link { Part }

pub var are_showing = not analysis.opened.damaged.is_empty()

table warning(part: Part) -> Text {
  :game    => "The link's score and clock couldn't be read, so this is an example."
  :numbers => "The link's rates couldn't be read, so these are the usual ones."
}

// Each stays until it's dismissed, since nothing else shows that the numbers aren't the sender's.
task warn_until_dismissed {
  warnings = analysis.opened.damaged.map(part => warning(part))
  for text in warnings { toasts.show(text, kind: :error, duration: 0s) }
  await watch_until_oldest_toasts_go(warnings)
  @are_showing = false
}

// A toast with no button doesn't say when it's dismissed, so this looks for their texts on the
// page. It looks again only when the last toast in the list goes. So these have to be the oldest,
// which are listed last.
fn watch_until_oldest_toasts_go(texts: [Text]) {
  await next_draw()
  while texts.any(text => is_in_a_toast(text)) { await Window.wait_for_match(".toast:last-child") }
}

fn is_in_a_toast(text: Str) -> Bool {
  Window.find(".toast", "").any(((shown, _)) => shown.contains(text))
}
