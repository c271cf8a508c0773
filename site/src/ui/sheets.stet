// Sheets to take to the bench: a cover, and a guide at the block's real size for each stage.
import browser
import icons { Icon }
import widgets/dialog
import ../design { Design }
import ../ink_notes
import ../keeping
import ../kept
import ../pictures
import ../rules/inks { ink_count }
import ../rules/plan { Plan }
import ../rules/stages { Stage }
import ../studio
import ./canvas { Canvas }
import ./guide { GuideCanvas, Instructions, Legend }
import ./inking { Swatch }

// Sheets are only drawn for paper once they're asked for, or they would slow every change.
var sent_to_print: Design? = none

fn prepare_printout() {
  @sent_to_print = if studio.is_ready { studio.current } else { none }
  if @sent_to_print is some(chosen) { kept.keep(chosen) }
}

// This is all that ever goes on paper, however the printing was begun. A screen never shows it.
pub view Printout() {
  <div class="printout" on.mount={window.on_beforeprint(_ => prepare_printout())}>
    if @sent_to_print == studio.current and studio.is_ready {
      <Leaves/>
    } else {
      <p>"Wait until the landscape has finished growing, and then print again."</p>
    }
  </div>
}

pub view Sheets(on.close) {
  // The page may not be drawn again while its own call to print is under way.
  fn print() {
    prepare_printout()
    await next_draw()
    Window.print()
  }

  <dialog.Dialog class="sheets" aria-label="Sheets to print" on.close={on.close()}>
    <header class="toolbar">
      <p>"Six sheets for A4 or Letter. Print them at 100%, so that the guides match your block."</p>
      <button on.click={on.close()}>"Close"</button>
      <button class="primary" disabled={not studio.is_ready} on.click={await print()}>
        <Icon name={icons.printer}/>"Print the sheets"
      </button>
    </header>
    <Leaves/>
  </dialog.Dialog>
}

view Leaves() {
  if studio.is_ready and studio.grown is some(grown) {
    <Cover plan={grown.plan}/>
    for stage in 1..=ink_count { <StageSheet plan={grown.plan} stage={Stage(stage)}/> }
  }
}

view Cover(plan: Plan) {
  <article class="leaf light">
    <h2>"One Block, Five Inks"</h2>
    <Canvas image={pictures.print(plan, ink_count, studio.colors)} label="The finished print"/>
    <div class="margin">
      <h3>"You'll need"</h3>
      <p>
        "A 20 × 15 cm block, a {studio.current.tool.label()} gouge and a wider one for clearing, a roller, paper, and opaque inks:"
      </p>
      for index, ink in studio.ink_order.inks key index {
        <p class="ink"><Swatch color={ink}/>"{index + 1}. {ink_notes.name(ink)}"</p>
      }
      <h3>"Before you cut"</h3>
      <p>
        "The guides are already mirrored. Lay each one face up on the block, over carbon paper, and trace it."
      </p>
      <p>
        "Tape down one corner for the block and another for the paper, so that every ink lands in the same place."
      </p>
      <p>"Where a corner or a point is too narrow for the gouge, round it off."</p>
    </div>
    <div class="foot">
      "This is the finished print, so don't carve from it. To open it again, type this link, and then "
      "compare the picture with this one:"
      <small>{keeping.link_to(studio.current)}</small>
    </div>
  </article>
}

view StageSheet(plan: Plan, stage: Stage) {
  live ink = studio.colors[stage]

  <article class="leaf light" data-stage="{stage}">
    <h2><Swatch color={@ink}/>"Stage {stage} of {ink_count}: {ink_notes.name(@ink)}"</h2>
    <GuideCanvas plan={plan} stage={stage}/>
    <div class="margin">
      <Instructions plan={plan} stage={stage}/>
      <h3>"Your paper afterward"</h3>
      <Canvas
        image={pictures.print(plan.shrunk(2), stage, studio.colors)}
        label="The paper after stage {stage}"
      />
    </div>
    <div class="foot">
      <Legend/>
      <span>"Mirrored, so trace it face up."</span>
      <span class="ruler">"Check: 5 cm"</span>
    </div>
  </article>
}
