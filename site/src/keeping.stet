// Keeps the design between visits, and in links.
import browser
import json { Json }
import router
import storage
import widgets/toasts
import ./design { Design }
import ./kept
import ./moves { Move }

live saved_code = storage.slot<Text>("design", "")

// Each save, in any tab, takes the next turn.
live saved_turn = storage.slot<Int>("design-turn", 0, shows_notice: false)
var own_turn: Int? = none

// A crash can take the last saves from those two slots. It takes this copy too, but Stet puts that
// back a moment after the page reopens, and it's then the saved design until the next save.
data Backup { turn: Int = 0, code: Text = "" }
Backup is Json

live backup = storage.slot("design-backup", Backup {}, area: :unsent, shows_notice: false)
pub live is_recovered = @backup.value.turn > @saved_turn.value
live last_turn = max(@backup.value.turn, @saved_turn.value)

// This is written before she has changed anything, when a notice of failure would only puzzle her.
live tab_code = storage.slot<Text>("tab-design", "", area: :session, shows_notice: false)

// The design that was edited last, or opened from Kept prints, in any tab.
pub fn saved() -> Design? {
  design.from_code(if @is_recovered { @backup.value.code } else { @saved_code.value })
}

// A tab that has been asleep hasn't heard what the others have saved. The backup is written last
// and read first, so that a save which is under way doesn't look like a crash.
fn read_again() {
  @backup.read_again()
  @saved_turn.read_again()
  @saved_code.read_again()
}

pub fn wait_for_recovery() {
  while not @is_recovered {
    await until @is_recovered
    read_again()
  }
}

// The design that this tab had before it was reloaded.
pub fn held() -> Design? { design.from_code(@tab_code.value) }

pub fn hold(chosen: Design) { @tab_code.set(chosen.code()) }

// Stores what has to be stored when this tab moves from one design to another.
pub fn follow(move: Move, from: Design, to: Design) {
  read_again()
  if make_way(move, from, to) { save(to) }
  hold(to)

  // Otherwise a reload would go back to the link's design.
  if router.query("print") is not none { router.replace("?") }
}

// Keeps the saved design if the move calls for that, and says whether it may then be replaced.
fn make_way(move: Move, from: Design, to: Design) -> Bool {
  earlier = saved() else return move != :going_over
  match moves.fate(move, earlier == from, kept.has(earlier), @own_turn == @last_turn) {
    :stays_saved => false
    :replaced => true

    // If there's no room for both, only an edit is worth more than the saved design.
    :kept_and_replaced => {
      earlier == to or kept.keep(earlier, subject: "Your earlier design") or move == :editing
    }
  }
}

fn save(chosen: Design) {
  (turn, code) = (@last_turn + 1, chosen.code())
  @saved_code.set(code)
  @saved_turn.set(turn)
  @backup.set(Backup { turn, code })
  @own_turn = turn
}

// The design in the link that opened the page, if it has one.
pub fn linked() -> Design? {
  found = design.from_code(try router.query("print"))
  if found is none {
    toasts.show(
      "That link is incomplete, so this isn't the print that it was for.",
      kind: :warning,
      duration: 0s,
    )
  }

  found
}

var page_address = "{window.location.origin}{window.location.pathname}"

pub fn link_to(chosen: Design) -> Text { "{@page_address}?print={chosen.code()}" }

pub action copy_link(chosen: Design) {
  skip if running

  link = link_to(chosen)
  if await Clipboard.write(link) {
    toasts.show("Copied a link to this print.", kind: :success)
  } else {
    toasts.show("This browser wouldn't copy the link, which is {link}", duration: 0s)
  }
}
