// What becomes of the saved design when a tab moves from one design to another.

// Going over is to a link's design or a tab's, or back. Opening is of a kept print.
pub type Move = editing | going_over | opening | undoing_opening

// Undo of an edit is editing too. Redo is always the move itself.
pub fn Move.undone(self) -> Move {
  if self == :opening { :undoing_opening } else { self }
}

// Which design is the saved one: the one that this tab is leaving, the one that it's moving to,
// some other, or none as yet.
pub type Saved = origin | destination | other | nothing

// The last two both put it in Kept prints first, and differ only if there's no room for it there.
pub type Fate = stays_saved | replaced | kept_and_replaced | replaced_if_kept

// The last two facts are whether the saved design is in Kept prints, and whether this tab saved it.
pub table fate(move: Move, saved: Saved, is_listed: Bool, was_saved_here: Bool) -> Fate {
  :going_over      | _            | _     | _    => :stays_saved
  _                | :nothing     | _     | _    => :replaced
  :editing         | :other       | _     | _    => :kept_and_replaced
  :editing         | _            | _     | _    => :replaced
  :opening         | :destination | _     | _    => :replaced
  :opening         | _            | true  | _    => :replaced
  :opening         | _            | false | _    => :replaced_if_kept
  :undoing_opening | :origin      | true  | _    => :replaced
  :undoing_opening | :origin      | false | true => :replaced
  :undoing_opening | _            | _     | _    => :stays_saved
}

// A design that isn't listed is given up only by an edit to it, or if it's a print that this tab
// opened and she has removed since.
pub proof fn loses_nothing(move: Move, saved: Saved, was_saved_here: Bool) {
  require saved == :origin or saved == :other
  claim if fate(move, saved, false, was_saved_here) == :replaced {
    saved == :origin and (move == :editing or (move == :undoing_opening and was_saved_here))
  }

  // If there's no room for both, only an edit is worth more than the saved design.
  claim if fate(move, saved, false, was_saved_here) == :kept_and_replaced { move == :editing }
}

// The list changes only for an edit to some other design, or an opening that adds to it.
pub proof fn keeps_no_more(move: Move, saved: Saved, is_listed: Bool, was_saved_here: Bool) {
  claim if fate(move, saved, is_listed, was_saved_here) is :kept_and_replaced | :replaced_if_kept {
    (move == :editing and saved == :other)
      or (move == :opening and not is_listed and (saved == :origin or saved == :other))
  }
}

// A new tab opens with what has just been edited or opened. An edit needs no room in the list.
pub proof fn saves_her_work(move: Move, saved: Saved, is_listed: Bool, was_saved_here: Bool) {
  require move == :editing or move == :opening
  claim fate(move, saved, is_listed, was_saved_here) != :stays_saved
  claim if move == :editing {
    fate(move, saved, is_listed, was_saved_here) != :replaced_if_kept
  }
}
