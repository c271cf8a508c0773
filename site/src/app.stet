import site
import worker
import ./landscape/landscape { Landscape }
import ./landscape/scene { Scene }
import ./pictures
import ./rules/inks { InkOrder, Rgb, ink_count }
import ./shelf { InkSet, Paper }
import ./ui/canvas { Canvas }

const config = site.Config { base: "./", wasm: ["site/src/landscape/landscape"] }

var grown: Landscape? = none

live colors = pictures.tone_colors(Rgb(Paper.cream.code), InkOrder(InkSet.sundown.pots()))

task grow {
  @grown = await worker.run(() => landscape.grow(Scene {}, :fine))
}

view Page() {
  <main>
    if @grown is some(grown) {
      <Canvas image={pictures.print(grown.plan, ink_count, @colors)} label="The finished print"/>
    }
  </main>
}
