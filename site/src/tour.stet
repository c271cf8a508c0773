// Which part of the work is on show. None of this is part of the design.
import ./rules/stages { Stage }

pub table Step | label: Str {
  compose      | "Compose"
  inks         | "Ink"
  carve        | "Carve"
}

pub var step = Step.compose
pub var stage: Stage = 1

pub fn go_to(next: Step) { @step = next }

pub fn show_stage(next: Stage) {
  @stage = next
  go_to(:carve)
}

pub fn move_stage(change: Int) { show_stage(Stage.of(@stage + change) else @stage) }
