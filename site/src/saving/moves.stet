// What becomes of the saved design when a tab moves from one design to another.

// Going over is to a link's design or a tab's, or back. Opening is of a kept print.
pub type Move = editing | going_over | opening | undoing_opening

// Undo of an edit is editing too. Redo is always the move itself.
pub fn Move.undone(self) -> Move {
  if self == :opening { :undoing_opening } else { self }
}

pub type Fate = stays_saved | replaced | kept_and_replaced

// The facts are of the saved design: whether this tab was showing it, whether it's in Kept prints,
// and whether this tab was the last to save.
pub table fate(move: Move, is_shown: Bool, is_listed: Bool, was_saved_here: Bool) -> Fate {
  :editing         | true  | _     | _    => :replaced
  :editing         | false | _     | _    => :kept_and_replaced
  :going_over      | _     | _     | _    => :stays_saved
  :opening         | _     | true  | _    => :replaced
  :opening         | _     | false | _    => :kept_and_replaced
  :undoing_opening | true  | true  | _    => :replaced
  :undoing_opening | true  | false | true => :replaced
  :undoing_opening | _     | _     | _    => :stays_saved
}

// A design that isn't listed is given up only by an edit to it, or if it's a print that this tab
// opened and she has removed since.
pub proof fn loses_nothing(move: Move, is_shown: Bool, was_saved_here: Bool) {
  claim if fate(move, is_shown, false, was_saved_here) == :replaced {
    is_shown and (move == :editing or (move == :undoing_opening and was_saved_here))
  }
}

// The list changes only for an edit to some other design, or an opening that adds to it.
pub proof fn keeps_no_more(move: Move, is_shown: Bool, is_listed: Bool, was_saved_here: Bool) {
  claim if fate(move, is_shown, is_listed, was_saved_here) == :kept_and_replaced {
    (move == :editing and not is_shown) or (move == :opening and not is_listed)
  }
}

// A new tab opens with what has just been edited or opened.
pub proof fn saves_her_work(move: Move, is_shown: Bool, is_listed: Bool, was_saved_here: Bool) {
  require move == :editing or move == :opening
  claim fate(move, is_shown, is_listed, was_saved_here) != :stays_saved
}
