import ../old_links { OldLink }
import ../rules/block { extreme_blocks, first_block }
import ../rules/sliver_model
import ../rules/stages { Stage }

// The most steps that it takes to get from any pixel to a wide one without leaving its tone. It's
// none if some shape has no wide part at all.
fn longest_thin_reach(carved: Plan, tool_width: Int) -> Int? {
  var is_reached = List.filled(carved.tones.size, false)
  for (x, y) in sliver_model.wide_pixels_by_rows(carved, tool_width) {
    is_reached[y * carved.width + x] = true
  }

  var waiting = List.filled_by(is_reached.size, at => at), steps = 0
  loop {
    waiting.retain(at => not is_reached[at])
    if waiting.is_empty() { return steps }
    next = waiting.filter(at => {
      [at - 1, at + 1, at - carved.width, at + carved.width].any(
        beside => is_reached.get(beside) == true and carved.tones[beside] == carved.tones[at]
      )
    })

    if next.is_empty() { return none }
    for at in next { is_reached[at] = true }
    steps += 1
  }
}

test "a real landscape has every tone, and keeps no speck or long whisker" {
  set_time_limit(120s)
  tool = Tool.all[each(0..5)]
  grown = grow(Scene {}, first_block, 0, tool, :finished)
  expect (grown.plan.width, grown.plan.height) == (1200, 900)
  expect [0, 1, 2, 3, 4, 5].all(tone => grown.plan.tones.any(found => found == tone))
  expect longest_thin_reach(grown.rough, tool.pixels) is none
  expect longest_thin_reach(grown.plan, tool.pixels) is some(reach) and reach <= 2 * tool.pixels
}

test "each tool is as wide as its label says, at six pixels to the millimeter" {
  expect Tool.all.map(tool => "{tool.label()} is {tool.pixels}")
    == ["0.5 mm is 3", "1 mm is 6", "1.5 mm is 9", "2 mm is 12", "3 mm is 18"]
}

test "by the model, a real landscape loses every sliver, and nothing that's as wide as the tool" {
  set_time_limit(120s)
  link = OldLink.all[each(0..OldLink.all.size)]
  (grown, tool_width) = (link.grown(), link.design().tool.pixels)
  was_wide = sliver_model.wide_pixels_by_rows(grown.rough, tool_width)
  is_wide = sliver_model.wide_pixels_by_rows(grown.plan, tool_width)
  expect sliver_model.first_sliver(grown.rough, was_wide) is not none
  expect sliver_model.first_sliver(grown.plan, is_wide) is none
  expect changes_among(was_wide, grown.rough, grown.plan) == 0

  // Some of those shapes are only just wide enough, since a tool one pixel wider would remove them.
  expect changes_among(was_wide, grown.rough, slivers.without_slivers(grown.rough, tool_width + 1))
    > 0
}

fn changes_among(pixels: Set<sliver_model.Pixel>, before: Plan, after: Plan) -> Int {
  pixels.count(((x, y)) => before.tones[y * before.width + x] != after.tones[y * before.width + x])
}

test "any scene can be sketched on any block, and has something for the darkest ink" (
  scene: Scene,
  block: Block,
  tool: Tool,
) {
  set_time_limit(120s)
  expect sketched(scene, block, tool, 1).sorted_into_tones().tones.has(5)
}

test "on the extreme blocks, no sliver is left at the gouge's real width, and the stages nest" {
  set_time_limit(240s)
  block = extreme_blocks[each(0..4)]
  (tool, tool_width) = each((Tool.finest, 3), (Tool.widest, 18))
  carved = grow(Scene {}, block, 0, tool, :finished).plan
  expect (carved.width, carved.height) == (6 * block.width, 6 * block.height)
  wide = sliver_model.wide_pixels_by_rows(carved, tool_width)
  expect sliver_model.first_sliver(carved, wide) is none
  for stage in 2..=5 {
    (before, after) = (stages.guide(carved, Stage(stage - 1)), stages.guide(carved, Stage(stage)))
    for at, surface in after { expect surface != :raised or before[at] == :raised }
  }
}

test "on the extreme blocks, the sun is round and wholly on the block, at either end of its dial" {
  set_time_limit(240s)
  var scene = Scene {}
  (scene.sky.clouds, scene.woods.density, scene.hills.height) = (0, 0, 0)
  (scene.sky.sun_height, scene.sky.sun_across) = (100, each(0, 100))
  carved = grow(scene, extreme_blocks[each(0..4)], 0, each(Tool.finest, :widest), :finished).plan

  // The sun is all the bare paper that's above the hills.
  disc = sliver_model.all_pixels(carved.width, carved.height * 45 / 100)
    .filter(((x, y)) => carved.tones[y * carved.width + x] == 0)
  (columns, rows) = (Set.of(disc.map(it => it.0)), Set.of(disc.map(it => it.1)))
  expect (columns.size - rows.size).abs() <= 1 and rows.size >= 60
  expect (F64(disc.size) / F64(columns.size * rows.size)).is_near(0.785, 0.02)
  expect not (rows.has(0) or columns.has(0) or columns.has(carved.width - 1))
  expect columns.all(x => (x < carved.width / 2) == (scene.sky.sun_across == 0))
}

// With no reflection or ripples, the lake is a plain gradient, cut in level rows of marks.
test "the gouge's marks are as far apart on any block, in real millimeters" {
  block = (extreme_blocks.list() + [first_block])[each(0..5)]
  var scene = Scene {}
  (scene.water.level, scene.water.reflection, scene.water.ripples) = (100, 0, 0)
  (scene.sky.sun_across, scene.woods.density, scene.woods.bank) = (100, 0, 0)
  rough = sketched(scene, block, :fine, 6).sorted_into_tones()

  // These are the distances from the middle of one ridge to the middle of the next.
  var gaps = List<Int>()
  for x in 0..rough.width / 2 by 20 {
    var middles = List<Int>(), top: Int? = none
    for y in rough.height / 2..rough.height * 9 / 10 {
      (above, tone) = (rough.tones[(y - 1) * rough.width + x], rough.tones[y * rough.width + x])
      if tone > above { top = y }
      if tone < above and top.take() is some(from) { middles.push((from + y) / 2) }
    }

    for index in 1..middles.size { gaps.push(middles[index] - middles[index - 1]) }
  }

  // A 1 mm gouge's rows are 3 mm apart, to within a pixel. Some rows have no mark, and are skipped.
  expect gaps.max_by(gap => gaps.count(other => other == gap)) is some(usual) and 17 <= usual <= 19
}

// How many pixels lie between this one and the nearest edge.
fn depth(carved: Plan, at: Int) -> Int {
  (x, y) = (at % carved.width, at / carved.width)
  min(min(x, carved.width - 1 - x), min(y, carved.height - 1 - y))
}

test "a border is widened only if it's narrower than the gouge" {
  expect Tool.all.map(tool => [0, 1, 2, 3, 10].map(asked => "{tool.real_border(asked)}").join(" "))
    == ["0 1 2 3 10", "0 1 2 3 10", "0 2 2 3 10", "0 2 2 3 10", "0 3 3 3 10"]
}

test "a border covers just the edge of any sketch, and is whole once the slivers have gone" (
  scene: Scene,
  block: Block,
  border: Border,
  tool: Tool,
) {
  set_time_limit(240s)
  (plain, grown) = (sketched(scene, block, tool, 2), grow(scene, block, border, tool, :draft))
  pixels = 2 * tool.real_border(border)
  for at, tone in plain.sorted_into_tones().tones {
    if depth(grown.plan, at) < pixels {
      expect (grown.shades[at], grown.rough.tones[at], grown.plan.tones[at]) == (250, 5, 5)
    } else {
      expect (grown.shades[at], grown.rough.tones[at]) == (plain.shades[at], tone)
    }
  }
}

test "by the model, a border is no sliver and leaves none, even if it's asked to be too narrow" {
  set_time_limit(120s)
  (tool, asked, pixels) = each(
    (Tool.finest, 1, 6),
    (Tool.fine, 1, 6),
    (Tool.fine, 4, 24),
    (Tool.medium, 1, 12),
    (Tool.broad, 1, 12),
    (Tool.widest, 1, 18),
    (Tool.widest, 2, 18),
    (Tool.widest, 10, 60),
  )

  carved = grow(Scene {}, Block { width: 75, height: 101 }, asked, tool, :finished).plan
  wide = sliver_model.wide_pixels_by_rows(carved, tool.pixels)
  expect sliver_model.first_sliver(carved, wide) is none
  expect carved.tones.find_where(tone => tone != 5) is some(first)
    and first / carved.width == pixels
  for stage in 1..=5 {
    for at, surface in stages.guide(carved, Stage(stage)) {
      expect surface == :raised or depth(carved, at) >= pixels
    }
  }
}
