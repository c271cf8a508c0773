import ../old_links { OldLink }
import ../rules/sliver_model

// The most steps that it takes to get from any pixel to a wide one without leaving its tone. It's
// none if some shape has no wide part at all.
fn longest_thin_reach(carved: Plan, tool_width: Int) -> Int? {
  var is_reached = List.filled(carved.tones.size, false)
  for (x, y) in sliver_model.wide_pixels_by_rows(carved, tool_width) {
    is_reached[y * carved.width + x] = true
  }

  var waiting = List.filled_by(is_reached.size, at => at), steps = 0
  loop {
    waiting.retain(at => not is_reached[at])
    if waiting.is_empty() { return steps }
    next = waiting.filter(at => {
      [at - 1, at + 1, at - carved.width, at + carved.width].any(
        beside => is_reached.get(beside) == true and carved.tones[beside] == carved.tones[at]
      )
    })

    if next.is_empty() { return none }
    for at in next { is_reached[at] = true }
    steps += 1
  }
}

test "a real landscape has every tone, and keeps no speck or long whisker" {
  set_time_limit(120s)
  tool = Tool.all[each(0..5)]
  grown = grow(Scene {}, tool, :finished)
  expect (grown.plan.width, grown.plan.height) == (1200, 900)
  expect [0, 1, 2, 3, 4, 5].all(tone => grown.plan.tones.any(found => found == tone))
  expect longest_thin_reach(grown.rough, tool.pixels) is none
  expect longest_thin_reach(grown.plan, tool.pixels) is some(reach) and reach <= 2 * tool.pixels
}

test "each tool is as wide as its label says, at six pixels to the millimeter" {
  expect Tool.all.map(tool => "{tool.label()} is {tool.pixels}")
    == ["0.5 mm is 3", "1 mm is 6", "1.5 mm is 9", "2 mm is 12", "3 mm is 18"]
}

test "by the model, a real landscape loses every sliver, and nothing that's as wide as the tool" {
  set_time_limit(120s)
  link = OldLink.all[each(0..OldLink.all.size)]
  (grown, tool_width) = (link.grown(), link.design().tool.pixels)
  was_wide = sliver_model.wide_pixels_by_rows(grown.rough, tool_width)
  is_wide = sliver_model.wide_pixels_by_rows(grown.plan, tool_width)
  expect sliver_model.first_sliver(grown.rough, was_wide) is not none
  expect sliver_model.first_sliver(grown.plan, is_wide) is none
  expect changes_among(was_wide, grown.rough, grown.plan) == 0

  // Some of those shapes are only just wide enough, since a tool one pixel wider would remove them.
  expect changes_among(was_wide, grown.rough, slivers.without_slivers(grown.rough, tool_width + 1))
    > 0
}

fn changes_among(pixels: Set<sliver_model.Pixel>, before: Plan, after: Plan) -> Int {
  pixels.count(((x, y)) => before.tones[y * before.width + x] != after.tones[y * before.width + x])
}

test "any scene can be sketched, and has something for the darkest ink" (scene: Scene, tool: Tool) {
  set_time_limit(120s)
  expect sketched(scene, Gouge { width: tool.millimeters() }, 1).sorted_into_tones().tones.has(5)
}
