// A fair's link, which the address holds so that the fair can be reloaded or sent to a friend.
import browser
import router
import widgets/toasts
import ./fair { FairNumber }

fn query_for(number: FairNumber) -> Href { "?fair={number}" }

pub fn linked_number() -> FairNumber? { FairNumber.of(try router.query("fair")?.to_int()) }

pub fn show_in_address(number: FairNumber) { router.replace(query_for(number)) }

pub action copy_link(number: FairNumber) {
  skip if running

  // As the page opens, the address may not name the fair yet.
  link = "{window.location.origin}{window.location.pathname}{query_for(number)}"
  if await Clipboard.write(link) {
    toasts.show("Link copied. It deals the same donkeys and cards.", kind: :success)
  } else {
    toasts.show("The link couldn’t be copied. Send this page’s address instead.", kind: :error)
  }
}
