// Sheets to take to the bench: a cover, and a guide at the block's real size for each stage.
import browser
import icons { Icon }
import widgets/dialog
import ../design { Design }
import ../ink_notes
import ../pictures
import ../rules/block { Block }
import ../rules/inks { ink_count }
import ../rules/parts { Layout }
import ../rules/plan { Plan }
import ../rules/stages { Stage }
import ../saving/kept
import ../saving/links
import ../studio
import ./canvas { Canvas }
import ./guide {
  GuideCanvas, Instructions, Legend, PaperAfter, Ruler, StageTitle, paper_after_title,
}
import ./part_sheets { HowToJoin, PartMap, PartSheets }
import ./swatch { Swatch }

// Sheets are only drawn for paper once they're asked for, or they would slow every change.
var sent_to_print: Design? = none

fn prepare_printout() {
  @sent_to_print = if studio.is_ready { studio.current } else { none }
  if @sent_to_print is some(chosen) { kept.keep(chosen) }
}

// This is all that ever goes on paper, however the printing was begun. A screen never shows it.
pub view Printout() {
  <div class="printout" on.mount={window.on_beforeprint(_ => prepare_printout())}>
    if @sent_to_print == studio.current and studio.is_ready {
      <Leaves/>
    } else {
      <p>"Wait until the landscape has finished growing, and then print again."</p>
    }
  </div>
}

pub view Sheets(on.close) {
  // The page may not be drawn again while its own call to print is under way.
  fn print() {
    prepare_printout()
    await next_draw()
    Window.print()
  }

  <dialog.Dialog class="sheets" aria-label="Sheets to print" on.close={on.close()}>
    <header class="toolbar">
      <p><SheetCount/>" Print them at 100%, so that the guides match your block."</p>
      <button on.click={on.close()}>"Close"</button>
      <button class="primary" disabled={not studio.is_ready} on.click={await print()}>
        <Icon name={icons.printer}/>"Print the sheets"
      </button>
    </header>
    <Leaves/>
  </dialog.Dialog>
}

pub view SheetCount() {
  "{parts.layout(studio.current.block).sheet_count()} sheets for A4 or Letter."
}

view Leaves() {
  if studio.is_ready and studio.grown is some(grown) {
    (plan, block) = (grown.plan, studio.current.block)
    layout = parts.layout(block)
    <div
      class="leaves"
      class.portrait={layout.way == :upright}
      class.divided={not layout.is_whole()}
      style.--width={block.width}
      style.--height={block.height}
    >
      if layout.is_whole() {
        <Cover plan={plan} block={block}></Cover>
        for stage in 1..=ink_count { <WholeSheet plan={plan} stage={Stage(stage)}/> }
      } else {
        <Cover plan={plan} block={block}><HowToJoin part_count={layout.parts.size}/></Cover>
        for stage in 1..=ink_count {
          <MapSheet plan={plan} stage={Stage(stage)} block={block} layout={layout}/>
          <PartSheets plan={plan} stage={Stage(stage)} block={block} layout={layout}/>
        }
      }
    </div>
  }
}

// Its children are any more advice, which goes last in the margin.
view Cover(plan: Plan, block: Block, children: view()) {
  live border = studio.current.real_border()

  <article class="leaf cover light">
    <h2>"One Block, Five Inks"</h2>
    <Canvas image={pictures.print(plan, ink_count, studio.colors)} label="The finished print"/>
    <div class="margin">
      <h3>"You'll need"</h3>
      <p>
        "A {block.label()} block, a {studio.current.tool.label()} gouge and a wider one for clearing, a roller, paper, and opaque inks:"
      </p>
      for index, ink in studio.ink_order.inks key index {
        <p class="ink"><Swatch color={ink}/>"{index + 1}. {ink_notes.name(ink)}"</p>
      }
      <h3>"Before you cut"</h3>
      if @border > 0 { <p><b>"Leave the {@border} mm border uncut."</b></p> }
      <p>
        "The guides are already mirrored. Lay each one face up on the block, over carbon paper, and trace it."
      </p>
      <p>
        "Tape down one corner for the block and another for the paper, so that every ink lands in the same place."
      </p>
      <p>"Where a corner or a point is too narrow for the gouge, round it off."</p>
      children()
    </div>
    <div class="foot">
      "This is the finished print, so don't carve from it. To open it again, type this link, and then "
      "compare the picture with this one:"
      <small>{links.link_to(studio.current)}</small>
    </div>
  </article>
}

// A stage's instructions, beside its whole guide.
view WholeSheet(plan: Plan, stage: Stage) {
  <article class="leaf light whole" data-stage="{stage}">
    <h2><StageTitle stage={stage}/></h2>
    <GuideCanvas plan={plan} stage={stage}/>
    <StageMargin plan={plan} stage={stage}/>
    <div class="foot">
      <Legend/>
      <span>"Mirrored, so trace it face up."</span>
      <Ruler/>
    </div>
  </article>
}

// A stage's instructions, beside a map of the parts that follow.
view MapSheet(plan: Plan, stage: Stage, block: Block, layout: Layout) {
  part_count = layout.parts.size.with_noun("part", "parts")

  <article class="leaf light mapped" data-stage="{stage}">
    <h2><StageTitle stage={stage}/></h2>
    <PartMap plan={plan} stage={stage} block={block} layout={layout}/>
    <StageMargin plan={plan} stage={stage}/>
    <div class="foot">
      <Legend/>
      <span>"The guide follows, in {part_count}. It's mirrored, so trace it face up."</span>
    </div>
  </article>
}

view StageMargin(plan: Plan, stage: Stage) {
  <div class="margin">
    <Instructions plan={plan} stage={stage}/>
    <h3>{paper_after_title}</h3>
    <PaperAfter plan={plan} stage={stage}/>
  </div>
}
