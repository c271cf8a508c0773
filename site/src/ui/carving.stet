// The third step, which walks through the stages one at a time.
import icons { Icon }
import ../ink_notes
import ../pictures
import ../rules/inks { ink_count }
import ../rules/plan { Plan }
import ../rules/stages { Stage }
import ../saving/kept
import ../studio
import ../tour
import ./canvas { Canvas }
import ./guide { Instructions, PaperAfter, paper_after_title }
import ./sheets { SheetCount, Sheets }
import ./swatch { Swatch }

pub view CarvePanel(plan: Plan) {
  <section class="group">
    <header>
      <Swatch color={studio.colors[tour.stage]}/>
      <h2>"Stage {tour.stage}: {ink_notes.name(studio.colors[tour.stage])}"</h2>
      <button
        class="icon"
        aria-label="Previous stage"
        disabled={tour.stage == 1}
        on.click={tour.move_stage(-1)}
      >
        <Icon name={icons.chevron_left}/>
      </button>
      <button
        class="icon"
        aria-label="Next stage"
        disabled={tour.stage == ink_count}
        on.click={tour.move_stage(1)}
      >
        <Icon name={icons.chevron_right}/>
      </button>
    </header>
    <Instructions plan={plan} stage={tour.stage}/>
  </section>
  <section class="group">
    <header><h2>{paper_after_title}</h2></header>
    <div
      class="proof"
      style.--shape={canvas.shape(plan.width, plan.height)}
      style.background-color="{studio.colors[0].color()}"
    >
      <PaperAfter plan={plan} stage={tour.stage}/>
    </div>
  </section>
  <Takeaways plan={plan}/>
}

view Takeaways(plan: Plan) {
  var shows_sheets = false

  fn save_guide() {
    kept.keep(studio.current)
    await canvas.download(pictures.guide(plan, tour.stage), "stage-{tour.stage}-mirrored-guide.png")
  }

  fn save_print() {
    await canvas.download(pictures.print(plan, ink_count, studio.colors), "finished-print.png")
  }

  <section class="group takeaways">
    <button class="primary" on.click={@shows_sheets = true}>
      <Icon name={icons.printer}/>"Print all five guides"
    </button>
    <small class="muted"><SheetCount/></small>
    <button disabled={not studio.is_ready} on.click={await save_guide()}>
      <Icon name={icons.download}/>"Save this guide"
    </button>
    <button disabled={not studio.is_ready} on.click={await save_print()}>
      <Icon name={icons.download}/>"Save the print"
    </button>
  </section>
  if @shows_sheets { <Sheets on.close={@shows_sheets = false}/> }
}

// The print as it builds up. Each picture opens its stage's guide.
pub view StageStrip(plan: Plan, marked: Stage?) {
  live small = plan.shrunk(4)

  <nav class="strip" aria-label="Stages">
    for stage in 1..=ink_count {
      ink = ink_notes.name(studio.colors[stage])
      <button
        class="plain"
        aria-label="Stage {stage}: {ink}"
        data-tip="Open the carving guide"
        aria-pressed={marked == Stage(stage)}
        on.click={tour.show_stage(Stage(stage))}
      >
        <Canvas image={pictures.print(@small, stage, studio.colors)} label="After stage {stage}"/>
        <span><b>"{stage} "</b>{ink}</span>
      </button>
    }
  </nav>
}
