// All that someone has chosen for a print, and the short code that keeps it in a link.
import ./dials { Dial, Layer }
import ./landscape/landscape { Tool }
import ./landscape/scene { Percent, Scene, Seed, SkyCut }
import ./rules/block { Block, first_block, read_side }
import ./rules/inks { Pots, Rgb, ink_count }
import ./shelf { InkSet, Paper }

pub data Design {
  scene: Scene = Scene {},
  block: Block = first_block,
  tool: Tool = :fine,
  pots: Pots = InkSet.sundown.pots(),
  paper: Paper = :cream,
}

// People keep these codes, so the order of the parts and of the dials mustn't change.
//
// The first block's size is left out, as it always was. Any other comes first, since a code that
// had lost it from its end would be a whole code for the wrong block.
pub fn Design.code(self) -> Text {
  seeds = "{@scene.sky.seed}-{@scene.hills.seed}-{@scene.water.seed}-{@scene.woods.seed}"
  settings = Dial.all.map(dial => "{dials.setting(@scene, dial)}").join("-")
  pots = @pots.map(ink => ink.hex()).join("-")
  size = if @block == first_block { "" } else { "{@block.width}x{@block.height}_" }
  "{size}{seeds}_{settings}_{@scene.sky.cut.name}_{@tool.name}_{pots}_{@paper.name}"
}

pub fn from_code(code: Str) -> Design? {
  parts = code.split('_').list()
  has_size = parts.size > 6
  [seeds, settings, cut, tool, pots, paper] = parts[if has_size { 1 } else { 0 }..] else return none
  Design {
    scene: try read_scene(seeds, settings, cut),
    block: if has_size { try read_block(parts[0]) } else { first_block },
    tool: try Tool.from_name(tool),
    pots: try read_pots(pots),
    paper: try Paper.from_name(paper),
  }
}

fn read_block(size: Str) -> Block? {
  (width, height) = size.cut('x')
  Block { width: try read_side(width), height: try read_side(try height) }
}

fn read_scene(seeds: Str, settings: Str, cut: Str) -> Scene? {
  var scene = Scene {}
  scene.sky.cut = try SkyCut.from_name(cut)
  for index, seed in try read_numbers(seeds, Layer.all.size) {
    dials.regrow(edit scene, Layer.all[index], try Seed.of(seed))
  }

  for index, setting in try read_numbers(settings, Dial.all.size) {
    dials.setting(edit scene, Dial.all[index]) = try Percent.of(setting)
  }

  scene
}

fn read_pots(text: Str) -> Pots? {
  if text.split('-').list().any(digits => digits.size != 6) { return none }
  codes = try read_numbers(text, ink_count, radix: 16)
  Pots.of(codes.map(code => Rgb(u32(code))))
}

fn read_numbers(text: Str, count: Int, radix: Int = 10) -> List<Int>? {
  var numbers = List<Int>()
  for digits in text.split('-') { numbers.push(try Int.of(try digits.parse_digits(radix))) }
  if numbers.size == count { numbers } else { none }
}
