// Keeps the analysis in the page's address, so that it outlasts a reload and can be sent to
// someone.
import browser
import icons { Icon }
import router
import widgets/toasts
import ./analysis
import ./link

live game = link.write_situation(analysis.situation)
live numbers = link.write_setup(analysis.setup)

var warnings = link_warnings()

// A damaged link stays as it came, so that it can be corrected, and a reload warns of it again.
var keeps_address = not @warnings.is_empty()

fn link_warnings() -> List<Text> {
  var found = List<Text>()
  if router.query("game") is some(text) and link.read_situation(text) is none {
    found.push("The link's score and clock couldn't be read, so this is an example.")
  }

  if router.query("numbers") is some(text) and link.read_setup(text) is none {
    found.push("The link's rates couldn't be read, so these are the usual ones.")
  }

  found
}

task warn_of_damaged_link {
  // Each stays until it's dismissed, since nothing else shows that the numbers aren't the sender's.
  for text in @warnings { toasts.show(text, kind: :error, duration: 0s) }

  // A toast with no button doesn't say when it goes. These are the oldest, so they're listed last.
  await next_draw()
  while Window.find(".toast", "").any(((shown, _)) => @warnings.any(text => shown.contains(text))) {
    await Window.wait_for_match(".toast:last-child")
  }

  @keeps_address = false
}

task notice_first_change {
  opened = (@game, @numbers)
  await until (@game, @numbers) != opened
  @keeps_address = false
}

task update_address {
  run while not @keeps_address
  restart on @game, @numbers

  // Browsers limit how often an address may change, so this waits for a slider to come to rest.
  await sleep(200ms)
  router.replace("?game={@game}&numbers={@numbers}")
}

action copy_link() {
  skip if running

  page = "{window.location.origin}{window.location.pathname}"
  if await Clipboard.write("{page}?game={@game}&numbers={@numbers}") {
    toasts.show("The link is copied, with all your numbers.", kind: :success)
  } else {
    toasts.show("This browser wouldn't copy it. Use the address bar instead.", kind: :error)
  }
}

pub view CopyLink() {
  <button class="ghost" on.click={copy_link()}><Icon name={icons.link}/>"Copy link"</button>
}
