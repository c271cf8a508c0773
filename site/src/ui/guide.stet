// A stage's guide and all that goes with it, which the screen and the printed sheets share.
import ../ink_notes
import ../pictures
import ../rules/inks { ink_count }
import ../rules/plan { Plan }
import ../rules/shares
import ../rules/stages { Stage, Surface }
import ../studio
import ./canvas { Canvas }
import ./swatch { Swatch }

pub view GuideCanvas(plan: Plan, stage: Stage) {
  <Canvas image={pictures.guide(plan, stage)} label="The mirrored carving guide for stage {stage}"/>
}

pub view StageTitle(stage: Stage) {
  live ink = studio.colors[stage]

  <Swatch color={@ink}/>
  "Stage {stage} of {ink_count}: {ink_notes.name(@ink)}"
}

// She measures this, to be sure that a guide was printed at its real size.
pub view Ruler() { <span class="ruler">"Check: 5 cm"</span> }

pub const paper_after_title = "Your paper afterward"

pub view PaperAfter(plan: Plan, stage: Stage) {
  <Canvas
    image={pictures.print(plan.shrunk(2), stage, studio.colors)}
    label="The paper after stage {stage}"
  />
}

table meaning(surface: Surface) -> Str {
  :cut_now     => "Cut away now"
  :raised      => "Leave raised"
  :cut_earlier => "Already gone"
}

pub view Legend() {
  <ul class="legend">
    for surface in [Surface.cut_now, :raised, :cut_earlier] {
      <li class.striped={surface == :cut_now}>
        <Swatch color={pictures.guide_color(surface)}/>{meaning(surface)}
      </li>
    }
  </ul>
}

// This is none if there's nothing to print.
fn share_to_roll(plan: Plan, stage: Stage) -> Text? {
  match shares.to_roll(plan, stage) {
    :nothing => none
    :under_one_percent => "less than 1%"
    :over_99_percent => "more than 99%"
    :rounded(percent) => "{percent}%"
  }
}

pub view Instructions(plan: Plan, stage: Stage) {
  live raised = share_to_roll(plan, stage)
  live cut: Text? = match shares.to_cut(plan, stage) {
    :nothing => none
    :under_one_percent => "less than 1%"
    :about(percent) => "about {percent}%"
  }

  live kept_color = if stage == 1 { "bare paper" } else { ink_notes.name(studio.colors[stage - 1]) }

  <ol class="instructions">
    <li>
      if @cut is some(cut) {
        <b>"Cut "</b>
        "away all that's striped, {cut} of the block. Those places will stay {@kept_color}."
      } else {
        "There's " <b>"nothing to cut"</b> " at this stage."
      }
    </li>
    if @raised is some(raised) {
      <li>
        <b>"Roll "</b>
        "{ink_notes.name(studio.colors[stage])} over the {raised} that's still raised."
      </li>
      <li>
        <b>"Print "</b>
        if stage == 1 {
          "every sheet that you'll want, and some spares. After the next cut, you can't make more."
        } else if stage < ink_count {
          "on every sheet, lined up just as before, and let them dry. Only then cut again."
        } else {
          "on every sheet, lined up just as before. Your edition is finished."
        }
      </li>
    } else {
      <li>"There's " <b>"nothing to print"</b> " at this stage, since nothing is still raised."</li>
    }
  </ol>
}
