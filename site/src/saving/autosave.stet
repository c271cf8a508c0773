// Stores what has to be stored when this tab moves from one design to another.
import ../design { Design }
import ./kept
import ./links
import ./moves { Move, Saved }
import ./saved_design
import ./tab_design

pub fn follow(move: Move, from: Design, to: Design) {
  saved_design.read_again()
  earlier = saved_design.get()
  is_listed = earlier is some(found) and kept.has(found)
  match moves.fate(move, which_is(earlier, from, to), is_listed, saved_design.was_saved_here) {
    :stays_saved => {}
    :replaced => saved_design.set(to)
    :kept_and_replaced => {
      _ = keep(earlier)
      saved_design.set(to)
    }
    :replaced_if_kept => if keep(earlier) { saved_design.set(to) }
  }

  tab_design.set(to)

  // Otherwise a reload would go back to the link's design.
  links.clear_address()
}

fn which_is(saved: Design?, from: Design, to: Design) -> Saved {
  if saved is none { return :nothing }
  if saved == from { :origin } else if saved == to { :destination } else { :other }
}

// Returns false, having warned her, if there's no room in Kept prints.
fn keep(earlier: Design?) -> Bool {
  kept.keep(earlier else panic("only a saved design is kept"), subject: "Your earlier design")
}
