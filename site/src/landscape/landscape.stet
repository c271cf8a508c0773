// Grows a landscape from a scene, and works out how to carve it.
import ../rules/block { Block }
import ../rules/border { Border, has_border, joins_keep_border }
import ../rules/plan { Plan }
import ../rules/sliver_rule { follows_by_joins, has_no_sliver }
import ../rules/slivers
import ../rules/wideness { keeps_wide }
import ./gouge { Gouge }
import ./hills
import ./scene { Scene }
import ./sketch { Sketch }
import ./sky
import ./water
import ./woods

// Old links and saved guides depend on this scale. A claim that used this name would follow a
// change to it, so claims write 6, and fail instead.
pub const pixels_per_mm = 6

// Each width is a whole number of pixels, so that the rule for slivers needs no rounding.
pub table Tool | pixels: Int {
  finest       | 3
  fine         | 6
  medium       | 9
  broad        | 12
  widest       | 18
}

pub fn Tool.millimeters(self) -> F64 { F64(@pixels) / F64(pixels_per_mm) }

pub fn Tool.label(self) -> Text { "{@millimeters()} mm" }

// How wide a border really is. One that's narrower than the tool would be a sliver, and be cut
// away, so it's widened.
pub fn Tool.real_border(self, asked: Border) -> Border {
  // 6 is the promised scale, which is written out so as to check `pixels_per_mm`.
  claim if asked == 0 or 6 * asked >= @pixels {
    result == asked
  } else {
    6 * (result - 1) < @pixels <= 6 * result
  }

  if asked == 0 { 0 } else { max(asked, @pixels.ceil_div(pixels_per_mm)) }
}

// `shades` is the smooth sketch, `rough` is that sorted into tones, and `plan` has lost its
// slivers.
pub data Landscape { shades: List<u8>, rough: Plan, plan: Plan }

pub fn Landscape.was_sliver(self, at: Int) -> Bool { @rough.tones[at] != @plan.tones[at] }

pub fn Landscape.sliver_percent(self) -> F64 {
  var count = 0
  for at in 0..@plan.tones.size {
    if @was_sliver(at) { count += 1 }
  }

  100.0 * F64(count) / F64(@plan.tones.size)
}

// A draft has a ninth of the pixels, and is quick enough to follow a dial as it turns.
pub table Quality | coarseness: Int {
  draft           | 3
  finished        | 1
}

export fn grow(
  scene: Scene,
  block: Block,
  border: Border,
  tool: Tool,
  quality: Quality,
) -> Landscape {
  // 6 is the promised scale, which is written out so as to check `pixels_per_mm`.
  claim if quality == :finished {
    result.plan.width == 6 * block.width and result.plan.height == 6 * block.height
  }

  // What she carves from keeps the rule for slivers, at just the width of the tool that she chose.
  claim if quality == :finished {
    has_no_sliver(result.plan, tool.pixels)
      and follows_by_joins(result.rough, result.plan, tool.pixels)
      and keeps_wide(result.rough, result.plan, tool.pixels)
  }

  // The border is whole at the width that the cover gives, and at the width that she asked for.
  claim if quality == :finished {
    has_border(result.plan, 6 * tool.real_border(border)) and has_border(result.plan, 6 * border)
  }

  resolution = pixels_per_mm / quality.coarseness
  var picture = sketched(scene, block, tool, resolution)

  // The border goes on after the lake has its reflection, and before the slivers are joined, since
  // it makes new ones of the shapes that it nearly covers.
  picture.paint_border(tool.real_border(border) * resolution)
  rough = picture.sorted_into_tones()
  cleaned = slivers.without_slivers(rough, tool.pixels / quality.coarseness)
  if quality == :finished and border > 0 {
    proof joins_keep_border(rough, cleaned, tool.pixels, 6 * tool.real_border(border))
  }

  Landscape { shades: picture.shades, rough, plan: cleaned }
}

// The layers are painted from the farthest to the nearest. `resolution` is in pixels to the
// millimeter.
pub fn sketched(scene: Scene, block: Block, tool: Tool, resolution: Int) -> Sketch {
  var picture = Sketch(block, resolution)
  gouge = Gouge { width: tool.millimeters(), scale: picture.frame.scale }
  horizon = water.horizon(scene.water, picture.frame)
  light = sky.sun(scene.sky, picture.frame, horizon)
  sky.paint(edit picture, scene.sky, horizon, gouge)
  hills.paint(edit picture, scene.hills, horizon, light, gouge)
  water.paint(edit picture, scene.water, light, gouge)
  woods.paint(edit picture, scene.woods, light, gouge)
  picture
}
