// The first step, in which the dials compose the landscape.
import icons { Icon }
import ../dials { Dial, Layer }
import ../landscape/landscape { Tool }
import ../landscape/scene { SkyCut }
import ../studio
import ./block_choice { BlockChoice }
import ./knob { Knob }

pub view ComposePanel() {
  <BlockChoice/>
  for layer in Layer.all { <LayerDials layer={layer}/> }
  <ToolChoice/>
}

view LayerDials(layer: Layer) {
  <section class="group" aria-label={layer.label}>
    <header>
      <h2>{layer.label}</h2>
      if layer == :sky { <SkyCuts/> }
      <button
        class="ghost icon small"
        aria-label="Regrow the {layer.name}"
        data-tip="Regrow the {layer.name}"
        on.click={studio.regrow(layer)}
      >
        <Icon name={icons.refresh_cw}/>
      </button>
    </header>
    <div class="knobs">
      for dial in Dial.all.filter(it => it.layer == layer) {
        <Knob
          dial={dial}
          setting={dials.setting(studio.current.scene, dial)}
          reading={dials.reading(studio.current.scene, dial)}
          on.turn={studio.turn(dial, value)}
          on.release={studio.settle()}
        />
      }
    </div>
  </section>
}

view SkyCuts() {
  <div class="segmented" role="group" aria-label="Marks in the sky">
    for cut in SkyCut.all {
      <button
        class="small"
        aria-pressed={studio.current.scene.sky.cut == cut}
        on.click={studio.cut_sky(cut)}
      >
        {cut.label}
      </button>
    }
  </div>
}

view ToolChoice() {
  <section class="group">
    <header><h2>"Your smallest gouge"</h2></header>
    <div class="choices" role="group" aria-label="Tool width">
      for tool in Tool.all {
        <button aria-pressed={studio.current.tool == tool} on.click={studio.choose_tool(tool)}>
          <span class="tool-mark" style.height="{tool.millimeters()}mm"></span>
          "{tool.label()}"
        </button>
      }
    </div>
  </section>
}
