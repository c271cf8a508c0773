// Which part of the work is on show. None of this is part of the design.
import ./rules/inks { ink_count }
import ./rules/stages { Stage }
import ./studio

pub table Step | label: Str {
  compose      | "Compose"
  inks         | "Ink"
  carve        | "Carve"
}

// The picture at three points on its way to being a print.
pub table Lens | label: Str | description: Str {
  sketch       | "Sketch"   | "The landscape in smooth shades"
  slivers      | "Slivers"  | "The landscape in gray, with its slivers in pink"
  print        | "Preview"  | "The finished print"
}

pub var lens = Lens.print
pub var step = Step.compose
pub var stage: Stage = 1

pub fn go_to(next: Step) {
  // A dial that's still held goes away with its step, and would never report its release.
  studio.settle()
  @step = next
  look_through(:print)
}

pub fn look_through(next: Lens) {
  stop_printing()
  @lens = next
}

pub fn show_stage(next: Stage) {
  @stage = next
  go_to(:carve)
}

pub fn move_stage(change: Int) { show_stage(Stage.of(@stage + change) else @stage) }

// The stage whose ink is being rolled on, while the print is shown building up.
pub var printing: Stage? = none

// The roller's animation in ui/easel.css ends a little before this.
const time_per_stage = 1.6s

pub action print_each_stage() {
  restart if running

  @lens = :print
  for next in 1..=ink_count {
    @printing = Stage(next)
    await sleep(time_per_stage)
  }

  @printing = none
}

pub fn stop_printing() {
  print_each_stage.stop()
  @printing = none
}
