// Which part of the work is on show. None of this is part of the design.

pub table Step | label: Str {
  compose      | "Compose"
  inks         | "Ink"
}

pub var step = Step.compose

pub fn go_to(next: Step) { @step = next }
