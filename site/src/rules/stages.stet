// How one block is cut away, stage by stage, and what each stage leaves on the paper.
import ./inks { ink_count }
import ./plan { Plan, Tone }

// Each stage is a round of carving and then a printing. Stage 1 prints the lightest ink.
pub type Stage = Int where 1 <= it <= ink_count

// What a carving guide says about one pixel of the block.
pub type Surface = raised | cut_now | cut_earlier

fn surface(tone: Tone, stage: Stage) -> Surface {
  if tone >= stage { :raised } else if tone == stage - 1 { :cut_now } else { :cut_earlier }
}

// The pixel that's in the same row as this one, and as far from the other side.
fn mirrored(at: Size, width: Size) -> Int {
  require width > 0

  at - at % width + (width - 1 - at % width)
}

// The block as the carver sees it, which is the print's mirror image.
pub fn guide(plan: Plan, stage: Stage) -> List<Surface> {
  claim result.size == plan.tones.size

  List.filled_by(plan.tones.size, at => surface(plan.tones[mirrored(at, plan.width)], stage))
}

// The paper once this stage and all those before it have been printed.
pub fn paper_after(plan: Plan, stage: Int) -> List<Tone> {
  require 0 <= stage <= ink_count
  claim if stage == 0 { result.all(tone => tone == 0) }
  claim if stage == ink_count { result == plan.tones }

  plan.tones.map(tone => min(tone, Tone(stage)))
}

// How much of the block is still raised after this many stages have been cut.
pub fn raised_percent(plan: Plan, stage: Int) -> Int {
  require plan.tones.size > 0

  (100 * plan.tones.count(tone => tone >= stage) + plan.tones.size / 2) / plan.tones.size
}

// Each stage's raised area lies entirely within that of any stage before it, pixel for pixel.
pub proof fn stages_nest(plan: Plan, earlier: Stage, later: Stage, at: Size) {
  require earlier < later and at < plan.tones.size
  claim if guide(plan, later)[at] == :raised { guide(plan, earlier)[at] == :raised }
}

// A guide agrees with the block in the carver's hands. It starts whole, and what a later guide
// shows as gone is exactly what the one before didn't leave raised.
pub proof fn guides_follow_on(plan: Plan, stage: Stage, at: Size) {
  require at < plan.tones.size
  claim (guide(plan, stage)[at] == :cut_earlier)
    == (stage > 1 and guide(plan, stage - 1)[at] != :raised)
}

// Following the guides gives the preview. Turn the block over onto the paper, and the stage's ink
// lands wherever the block is raised, while the rest of the paper stays as it was.
pub proof fn guides_print_the_preview(plan: Plan, stage: Stage, x: Size, y: Size) {
  require x < plan.width and y < plan.height

  spec on_paper = y * plan.width + x
  spec on_block = y * plan.width + (plan.width - 1 - x)
  claim if guide(plan, stage)[on_block] == :raised {
    paper_after(plan, stage)[on_paper] == stage
  } else {
    paper_after(plan, stage)[on_paper] == paper_after(plan, stage - 1)[on_paper]
  }
}
