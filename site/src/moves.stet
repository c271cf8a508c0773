// What becomes of the saved design when a tab moves from one design to another.

// Undo or Redo of an edit is editing too. Going over is to a link's design or a tab's, or back.
pub type Move = editing | going_over

pub type Fate = stays_saved | replaced | kept_and_replaced

// `is_shown` is whether the tab was showing the saved design.
pub table fate(move: Move, is_shown: Bool) -> Fate {
  :editing    | true  => :replaced
  :editing    | false => :kept_and_replaced
  :going_over | _     => :stays_saved
}

// Only an edit to the saved design gives it up, and that keeps nothing.
claim every move: Move {
  every is_shown: Bool { (fate(move, is_shown) == :replaced) == (move == :editing and is_shown) }
}
