// The classes that color a call or a choice, as words.stet names them. Each choice's color is in
// style.css.
import ./advice { Advice }
import ./position { Choice }

// A view that uses this gives `fouled` and `lost` colors that suit its own background.
pub fn call(advice: Advice) -> HtmlName {
  match advice.headline() {
    :choose(chosen) => choice(chosen)
    :expect_foul => "fouled"
    :nothing_wins => "lost"
  }
}

pub fn choice(chosen: Choice) -> HtmlName { "choice-{chosen.name}" }

pub fn choice_or_toss_up(clear: Choice?) -> HtmlName {
  if clear is some(chosen) { choice(chosen) } else { "choice-any" }
}
