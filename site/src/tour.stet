// Which part of the work is on show. None of this is part of the design.
import ./rules/stages { Stage }

pub table Step | label: Str {
  compose      | "Compose"
  inks         | "Ink"
  carve        | "Carve"
}

// The picture at three points on its way to being a print.
pub table Lens | label: Str | description: Str {
  sketch       | "Sketch"   | "The landscape in smooth shades"
  slivers      | "Slivers"  | "The landscape in gray, with its slivers in pink"
  print        | "Preview"  | "The finished print"
}

pub var lens = Lens.print
pub var step = Step.compose
pub var stage: Stage = 1

pub fn go_to(next: Step) {
  @step = next
  look_through(:print)
}

pub fn look_through(next: Lens) { @lens = next }

pub fn show_stage(next: Stage) {
  @stage = next
  go_to(:carve)
}

pub fn move_stage(change: Int) { show_stage(Stage.of(@stage + change) else @stage) }
