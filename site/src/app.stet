// A page that plans a reduction print: five inks from one block, which is gradually cut away.
import site
import widgets/dialog
import widgets/shortcuts
import widgets/tabs
import widgets/toasts
import widgets/tooltips
import ./landscape/landscape { Landscape }
import ./startup
import ./studio
import ./tour { Step }
import ./ui/carving { CarvePanel, StageStrip }
import ./ui/compose { ComposePanel }
import ./ui/easel { Guide, Preview }
import ./ui/inking { InksPanel }
import ./ui/masthead { Masthead }
import ./ui/primer { NextStep, Primer }
import ./ui/sheets { Printout }

const config = site.Config { base: "./", wasm: ["site/src/landscape/landscape"] }

task start { startup.open_page() }

type Shortcut = undo | redo

const commands = [
  shortcuts.Command { id: Shortcut.undo, label: "Undo", keys: "mod+z" },
  shortcuts.Command { id: Shortcut.redo, label: "Redo", keys: "mod+shift+z" },
]

var listener = shortcuts.Listener()

fn press(event: KeyEvent) {
  shortcut = @listener.press(event, commands) else return
  match shortcut {
    :undo => studio.step_back()
    :redo => studio.step_forward()
  }
}

view Page() {
  <div class="page" on.keydown={press(event)}>
    <Masthead/>
    <main class="bench">
      <div
        class="worktop"
        class.upright={studio.grown is some(grown) and grown.plan.width <= grown.plan.height}
      >
        if studio.grown is some(grown) {
          <Worktop grown={grown}/>
        } else {
          <p class="waiting" role="status">"Growing the landscape…"</p>
        }
      </div>
      <Controls/>
      <Primer/>
    </main>
    <dialog.ConfirmDialog/>
    <toasts.ToastList/>
    <tooltips.Tooltips/>
    <Printout/>
  </div>
}

view Worktop(grown: Landscape) {
  live is_carving = tour.step == :carve

  if @is_carving { <Guide plan={grown.plan} stage={tour.stage}/> } else { <Preview grown={grown}/> }
  <StageStrip plan={grown.plan} marked={if @is_carving { tour.stage } else { tour.printing }}/>
}

view Controls() {
  <aside class="controls">
    <tabs.Tabs
      id="steps"
      aria-label="Steps"
      items={Step.all}
      selected={tour.step}
      on.select={tour.go_to(value)}
    >
      view label(step) { {step.label} }
    </tabs.Tabs>
    <tabs.Panel id="steps">
      match tour.step {
        :compose => {
          <ComposePanel/>
          <NextStep hint="Drag a dial up or down." label="Choose inks" step={:inks}/>
        }
        :inks => {
          <InksPanel/>
          <NextStep hint="The preview is of opaque inks." label="See the guides" step={:carve}/>
        }
        :carve => if studio.grown is some(grown) { <CarvePanel plan={grown.plan}/> }
      }
    </tabs.Panel>
  </aside>
}
