// Hands a set suitcase to a friend, as a link.
import browser
import icons { Icon }
import router
import widgets/toasts

import ./courier
import ./link

live path: Text = router.url.cut('#').0.cut('?').0

task open_link {
  code = router.query("toss") else return
  if link.decode(code) is some((parcel, plan)) {
    courier.pick_up(parcel)
    courier.adopt(plan)
    toasts.show("Someone has set this suitcase for you. Toss it and see.")
  } else {
    toasts.show("That link's settings couldn't be read.", kind: :warning)
  }

  // If the code stayed in the address, a reload would go back to it.
  router.replace("?")
}

action copy_link() {
  skip if running

  address = "{window.origin}{@path}?toss={link.encode(courier.parcel, courier.plan)}"
  if await Clipboard.write(address) {
    toasts.show("Copied a link to these settings.", kind: :success)
  } else {
    toasts.show("This browser wouldn't copy the link: {address}", duration: 0s)
  }
}

pub view ShareButton() {
  <button class="ghost small" on.click={copy_link()}><Icon name={icons.link}/>"Copy a link"</button>
}
