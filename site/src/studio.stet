// The design that's being worked on, and the landscape that has been grown from it.
import worker
import ./design { Design }
import ./dials { Dial, Layer }
import ./landscape/landscape { Landscape, Tool }
import ./landscape/scene { Percent, Scene, SkyCut, seed_count }
import ./pictures
import ./rules/inks { InkOrder, Rgb }

pub var current = Design {}

pub live ink_order = InkOrder(@current.pots)
pub live colors = pictures.tone_colors(Rgb(@current.paper.code), @ink_order)

pub var grown: Landscape? = none
var grown_from: (Scene, Tool)? = none

// While this is true, the pictures are of an earlier design.
pub live is_growing = @grown_from != (@current.scene, @current.tool)

// Each landscape is finished before the next is begun, so the picture keeps moving during a drag.
task grow {
  loop {
    await until @is_growing
    (scene, tool) = (@current.scene, @current.tool)
    @grown = await worker.run(() => landscape.grow(scene, tool)) else landscape.grow(scene, tool)
    @grown_from = (scene, tool)
  }
}

pub fn turn(dial: Dial, to: Percent) { dials.setting(edit @current.scene, dial) = to }

pub fn cut_sky(cut: SkyCut) { @current.scene.sky.cut = cut }

pub fn choose_tool(tool: Tool) { @current.tool = tool }

pub fn regrow(layer: Layer) {
  dials.regrow(edit @current.scene, layer, Random.below(seed_count))
}

pub fn regrow_all() {
  dials.regrow_all(edit @current.scene, Random.below(seed_count))
}

pub fn surprise() { @current.scene = dials.surprise(Random.below(seed_count)) }
