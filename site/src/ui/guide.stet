// The parts of a carving guide, which the screen and the printed sheets share.
import ../ink_notes
import ../pictures
import ../rules/inks { ink_count }
import ../rules/plan { Plan }
import ../rules/stages { Stage, Surface }
import ../studio
import ./canvas { Canvas }
import ./inking { Swatch }

pub view GuideCanvas(plan: Plan, stage: Stage) {
  <Canvas image={pictures.guide(plan, stage)} label="The mirrored carving guide for stage {stage}"/>
}

table meaning(surface: Surface) -> Str {
  :cut_now     => "Cut away now"
  :raised      => "Leave raised"
  :cut_earlier => "Already gone"
}

pub view Legend() {
  <ul class="legend">
    for surface in [Surface.cut_now, :raised, :cut_earlier] {
      <li class.striped={surface == :cut_now}>
        <Swatch color={pictures.guide_color(surface)}/>{meaning(surface)}
      </li>
    }
  </ul>
}

pub view Instructions(plan: Plan, stage: Stage) {
  live raised = stages.raised_percent(plan, stage)
  live cut = stages.raised_percent(plan, stage - 1) - @raised
  live kept_color = if stage == 1 { "bare paper" } else { ink_notes.name(studio.colors[stage - 1]) }

  <ol class="instructions">
    <li>
      <b>"Cut "</b>
      "away all that's striped, about {@cut}% of the block. Those places will stay {@kept_color}."
    </li>
    <li>
      <b>"Roll "</b>
      "{ink_notes.name(studio.colors[stage])} over the {@raised}% that's still raised."
    </li>
    <li>
      <b>"Print "</b>
      if stage == 1 {
        "every sheet that you'll want, and some spares. After the next cut, you can't make more."
      } else if stage < ink_count {
        "on every sheet, lined up just as before, and let them dry. Only then cut again."
      } else {
        "on every sheet, lined up just as before. Your edition is finished."
      }
    </li>
  </ol>
}
