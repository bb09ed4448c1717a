// Sends a plan to a friend, and opens one that a friend has sent.
import browser
import icons { Icon }
import router
import widgets/toasts
import ../rules/link
import ../state/editing
import ../state/workshop

action copy_link() {
  skip if running

  address = "{window.location.origin}{window.location.pathname}?plan={link.encode(workshop.plan)}"
  if await Clipboard.write(address) {
    toasts.show("Copied a link to this sofa.", kind: :success)
  } else {
    toasts.show("This browser wouldn't copy the link. Here it is: {address}", duration: 0s)
  }
}

pub view ShareButton() {
  <button class="ghost small end" on.click={copy_link()}><Icon name={icons.link}/> "Share"</button>
}

// The page calls this once, as it starts.
pub fn open_incoming_link() {
  code = router.query("plan") else return
  if link.decode(code) is some(plan) {
    editing.open(plan)
    if workshop.is_from_link {
      toasts.show("This is a friend's sofa. Can you make it bigger?")
    }
  } else {
    toasts.show("That link is damaged, so nothing has changed.", kind: :warning)
  }

  // Otherwise a reload would open it again, on top of the player's changes.
  router.replace("/")
}
