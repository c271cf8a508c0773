// Keeps the design between visits, and in links.
import browser
import router
import storage
import widgets/toasts
import ./design { Design }
import ./kept
import ./moves { Move }

live saved_code = storage.slot<Text>("design", "")

// Each save, in any tab, takes the next turn.
live saved_turn = storage.slot<Int>("design-turn", 0, shows_notice: false)
var own_turn: Int? = none

// This is written before she has changed anything, when a notice of failure would only puzzle her.
live tab_code = storage.slot<Text>("tab-design", "", area: :session, shows_notice: false)

// The design that was edited last, or opened from Kept prints, in any tab.
pub fn saved() -> Design? { design.from_code(@saved_code.value) }

// The design that this tab had before it was reloaded.
pub fn held() -> Design? { design.from_code(@tab_code.value) }

pub fn hold(chosen: Design) { @tab_code.set(chosen.code()) }

// Stores what has to be stored when this tab moves from one design to another.
pub fn follow(move: Move, from: Design, to: Design) {
  // A tab that has been asleep hasn't heard what the others have saved.
  @saved_code.read_again()
  @saved_turn.read_again()
  if make_way(move, from, to) { save(to) }
  hold(to)

  // Otherwise a reload would go back to the link's design.
  if router.query("print") is not none { router.replace("?") }
}

// Keeps the saved design if the move calls for that, and says whether it may then be replaced.
fn make_way(move: Move, from: Design, to: Design) -> Bool {
  earlier = saved() else return move != :going_over
  match moves.fate(move, earlier == from, kept.has(earlier), @own_turn == @saved_turn.value) {
    :stays_saved => false
    :replaced => true

    // If there's no room for both, only an edit is worth more than the saved design.
    :kept_and_replaced => {
      earlier == to or kept.keep(earlier, subject: "Your earlier design") or move == :editing
    }
  }
}

fn save(chosen: Design) {
  turn = @saved_turn.value + 1
  @saved_code.set(chosen.code())
  @saved_turn.set(turn)
  @own_turn = turn
}

// The design in the link that opened the page, if it has one.
pub fn linked() -> Design? {
  found = design.from_code(try router.query("print"))
  if found is none {
    toasts.show(
      "That link is incomplete, so this isn't the print that it was for.",
      kind: :warning,
      duration: 0s,
    )
  }

  found
}

var page_address = "{window.location.origin}{window.location.pathname}"

pub fn link_to(chosen: Design) -> Text { "{@page_address}?print={chosen.code()}" }

pub action copy_link(chosen: Design) {
  skip if running

  link = link_to(chosen)
  if await Clipboard.write(link) {
    toasts.show("Copied a link to this print.", kind: :success)
  } else {
    toasts.show("This browser wouldn't copy the link, which is {link}", duration: 0s)
  }
}
