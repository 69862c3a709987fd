// Keeps the analysis in the page's address, so that it outlasts a reload and can be sent to
// someone.
import browser
import icons { Icon }
import router
import widgets/toasts
import ./analysis
import ./link
import ./link_warnings

live query = link.write_query(analysis.situation, analysis.setup)

task keep_address_up_to_date {
  // A damaged link stays as it came, so that it can be corrected, and a reload warns of it again.
  // That ends for good at the first change, or once its warnings have all been dismissed.
  var seen = @query
  await until @query != seen or not link_warnings.are_showing

  loop {
    seen = @query
    write_address_soon()
    await until @query != seen
  }
}

// Browsers limit how often an address may change, so this waits for a slider to come to rest.
action write_address_soon() {
  restart if running

  await sleep(200ms)
  router.replace(@query)
}

action copy_link() {
  skip if running

  page = "{window.location.origin}{window.location.pathname}"
  if await Clipboard.write("{page}{@query}") {
    toasts.show("The link is copied, with all your numbers.", kind: :success)
  } else {
    toasts.show("This browser wouldn't copy it. Use the address bar instead.", kind: :error)
  }
}

pub view CopyLink() {
  <button class="ghost" on.click={copy_link()}><Icon name={icons.link}/>"Copy link"</button>
}
