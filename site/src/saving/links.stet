// A link holds a whole design, as its code.
import browser
import router
import widgets/toasts
import ../design { Design }

var page_address = "{window.location.origin}{window.location.pathname}"

pub fn link_to(chosen: Design) -> Text { "{@page_address}?print={chosen.code()}" }

// The design in the link that opened the page, if it has one. A broken link gets a warning.
pub fn read_address() -> Design? {
  found = design.from_code(try router.query("print"))
  if found is none {
    toasts.show(
      "That link is incomplete, so this isn't the print that it was for.",
      kind: :warning,
      duration: 0s,
    )
  }

  found
}

pub fn clear_address() {
  if router.query("print") is not none { router.replace("?") }
}

pub action copy_link(chosen: Design) {
  skip if running

  link = link_to(chosen)
  if await Clipboard.write(link) {
    toasts.show("Copied a link to this print.", kind: :success)
  } else {
    toasts.show("This browser wouldn't copy the link, which is {link}", duration: 0s)
  }
}
