// The list of kept prints, to open or remove.
import icons { Icon }
import locale
import widgets/dialog
import ../design { Design }
import ../growing
import ../pictures
import ../rules/inks { ink_count }
import ../rules/plan { Plan }
import ../saving/kept
import ../saving/kept_order { KeptPrint }
import ../studio
import ./canvas { Canvas }

fn ask_to_remove(chosen: Design) {
  is_sure = await dialog.confirm(
    "Remove this print?",
    detail: "Undo won't bring it back. If you're carving it, hold on to its link or its sheets.",
    accept: "Remove",
    is_destructive: true,
  )

  if is_sure { kept.remove(chosen) }
}

pub view KeptPrints(on.close) {
  <dialog.Dialog class="kept" aria-label="Your kept prints" on.close={on.close()}>
    <header>
      <h2>"Kept prints"</h2>
      <button on.click={on.close()}>"Close"</button>
    </header>
    <p class="muted">
      "This browser keeps a design when you save or print its guides. It also keeps your latest "
      "design if you open one of these prints, or edit a different design, from a link or in "
      "another tab."
    </p>
    if kept.prints.is_empty() { <p class="empty">"Nothing is kept yet."</p> }
    <ul tabindex="-1">
      for index, print in kept.prints key print.design.code() row_height 106 {
        <Row print={print} place={index + 1} on.open={on.close()}/>
      }
    </ul>
  </dialog.Dialog>
}

view Row(print: KeptPrint, place: Int, on.open) {
  fn open() {
    studio.switch_to(print.design, :opening)
    on.open()
  }

  <li class="kept-print">
    <Thumbnail chosen={print.design} label="Print {place}"/>
    <div class="about">
      <div class="words">
        <b>{locale.moment_date(print.stamp.at)}</b>
        <small class="muted">"{print.design.block.label()}"</small>
        <small class="muted">"{print.design.tool.label()} gouge"</small>
        if print.design.border > 0 {
          <small class="muted">"{print.design.real_border()} mm border"</small>
        }
      </div>
      <div class="row">
        <button aria-label="Open print {place}" data-code={print.design.code()} on.click={open()}>
          "Open"
        </button>
        <button
          class="ghost icon"
          aria-label="Remove print {place}"
          on.click={await ask_to_remove(print.design)}
        >
          <Icon name={icons.trash_2}/>
        </button>
      </div>
    </div>
  </li>
}

// Only the rows near the visible ones are drawn, so a long list grows few landscapes.
view Thumbnail(chosen: Design, label: Str) {
  var plan: Plan? = none

  live colors = chosen.colors()

  task grow {
    restart on chosen

    draft = await growing.grow(growing.request_for(chosen, :draft))
    @plan = draft.plan
  }

  <div class="slot" style.--shape={canvas.shape(chosen.block.width, chosen.block.height)}>
    <div class="thumbnail" style.background-color="{@colors[0].color()}">
      if @plan is some(plan) {
        <Canvas image={pictures.print(plan, ink_count, @colors)} label={label}/>
      }
    </div>
  </div>
}
