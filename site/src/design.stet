// All that someone has chosen for a print, and the short code that keeps it in a link.
import ./dials { Dial, Layer }
import ./landscape/landscape { Tool }
import ./landscape/scene { Percent, Scene, Seed, SkyCut }
import ./pictures
import ./rules/block { Block, first_block, read_side }
import ./rules/border { Border, read_border }
import ./rules/inks { InkOrder, Pots, Rgb, ink_count }
import ./shelf { InkSet, Paper }

pub data Design {
  scene: Scene = Scene {},
  block: Block = first_block,
  // This is the width that she asked for, which `real_border` may widen.
  border: Border = 0,
  tool: Tool = :fine,
  pots: Pots = InkSet.sundown.pots(),
  paper: Paper = :cream,
}

pub fn Design.real_border(self) -> Border { @tool.real_border(@border) }

pub fn Design.ink_order(self) -> InkOrder { InkOrder(@pots) }

// The color of each tone, starting with the bare paper.
pub fn Design.colors(self) -> List<Rgb> { pictures.tone_colors(Rgb(@paper.code), @ink_order()) }

// People keep these codes, so the order of the parts and of the dials mustn't change.
//
// The first block's size is left out, since old links don't have it. Any other comes first, since a
// code that had lost it from its end would be a whole code for the wrong block. A border comes
// next, for the same reason, and is left out if there's none.
pub fn Design.code(self) -> Text {
  seeds = "{@scene.sky.seed}-{@scene.hills.seed}-{@scene.water.seed}-{@scene.woods.seed}"
  settings = Dial.all.map(dial => "{dials.setting(@scene, dial)}").join("-")
  pots = @pots.map(ink => ink.hex()).join("-")
  size = if @block == first_block { "" } else { "{@block.width}x{@block.height}_" }
  edge = if @border == 0 { "" } else { "border{@border}_" }
  "{size}{edge}{seeds}_{settings}_{@scene.sky.cut.name}_{@tool.name}_{pots}_{@paper.name}"
}

pub fn from_code(code: Str) -> Design? {
  parts = code.split('_').list()
  front_size = max(parts.size - 6, 0)
  [seeds, settings, cut, tool, pots, paper] = parts[front_size..] else return none
  (block, border) = try read_front(parts[..front_size])
  Design {
    scene: try read_scene(seeds, settings, cut),
    block,
    border,
    tool: try Tool.from_name(tool),
    pots: try read_pots(pots),
    paper: try Paper.from_name(paper),
  }
}

// The parts before the seeds, either of which may be left out.
fn read_front(parts: [Str]) -> (Block, Border)? {
  match parts {
    [] => (first_block, 0)
    [edge] if edge.starts_with("border") => (first_block, try read_edge(edge))
    [size] => (try read_block(size), 0)
    [size, edge] => (try read_block(size), try read_edge(edge))
    else => none
  }
}

fn read_edge(edge: Str) -> Border? { read_border(try edge.strip_prefix("border")) }

fn read_block(size: Str) -> Block? {
  (width, height) = size.cut('x')
  Block { width: try read_side(width), height: try read_side(try height) }
}

fn read_scene(seeds: Str, settings: Str, cut: Str) -> Scene? {
  var scene = Scene {}
  scene.sky.cut = try SkyCut.from_name(cut)
  for index, seed in try read_numbers(seeds, Layer.all.size) {
    dials.regrow(edit scene, Layer.all[index], try Seed.of(seed))
  }

  for index, setting in try read_numbers(settings, Dial.all.size) {
    dials.setting(edit scene, Dial.all[index]) = try Percent.of(setting)
  }

  scene
}

fn read_pots(text: Str) -> Pots? {
  if text.split('-').list().any(digits => digits.size != 6) { return none }
  codes = try read_numbers(text, ink_count, radix: 16)
  Pots.of(codes.map(code => Rgb(u32(code))))
}

fn read_numbers(text: Str, count: Int, radix: Int = 10) -> List<Int>? {
  var numbers = List<Int>()
  for digits in text.split('-') { numbers.push(try Int.of(try digits.parse_digits(radix))) }
  if numbers.size == count { numbers } else { none }
}
