// Stores what has to be stored when this tab moves from one design to another.
import ../design { Design }
import ./kept
import ./links
import ./moves { Move }
import ./saved_design
import ./tab_design

pub fn follow(move: Move, from: Design, to: Design) {
  saved_design.read_again()
  if make_way(move, from, to) { saved_design.set(to) }
  tab_design.set(to)

  // Otherwise a reload would go back to the link's design.
  links.clear_address()
}

// Keeps the saved design if the move calls for that, and says whether it may then be replaced.
fn make_way(move: Move, from: Design, to: Design) -> Bool {
  earlier = saved_design.get() else return move != :going_over
  match moves.fate(move, earlier == from, kept.has(earlier), saved_design.was_saved_here) {
    :stays_saved => false
    :replaced => true

    // If there's no room for both, only an edit is worth more than the saved design.
    :kept_and_replaced => {
      earlier == to or kept.keep(earlier, subject: "Your earlier design") or move == :editing
    }
  }
}
