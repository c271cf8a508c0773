import ../rules/footprint { Area, Footprint }

// The most steps that it takes to get from any pixel to a wide one without leaving its tone. It's
// none if some shape has no wide part at all.
fn longest_thin_reach(carved: Plan, tool_width: Int) -> Int? {
  var is_reached = List.filled(carved.tones.size, false)
  whole = Area { left: 0, top: 0, right: carved.width, bottom: carved.height }
  Footprint(tool_width, carved.width).mark_wide(carved, whole, edit is_reached)

  var waiting = List.filled_by(is_reached.size, at => at), steps = 0
  loop {
    waiting.retain(at => not is_reached[at])
    if waiting.is_empty() { return steps }
    next = waiting.filter(at => {
      [at - 1, at + 1, at - carved.width, at + carved.width].any(
        beside => is_reached.get(beside) == true and carved.tones[beside] == carved.tones[at]
      )
    })

    if next.is_empty() { return none }
    for at in next { is_reached[at] = true }
    steps += 1
  }
}

test "a real landscape has every tone, and keeps no speck or long whisker" {
  set_time_limit(120s)
  tool = Tool.all[each(0..5)]
  grown = grow(Scene {}, tool, :finished)
  expect (grown.plan.width, grown.plan.height) == (1200, 900)
  expect [0, 1, 2, 3, 4, 5].all(tone => grown.plan.tones.any(found => found == tone))
  expect longest_thin_reach(grown.rough, tool.pixels) is none
  expect longest_thin_reach(grown.plan, tool.pixels) is some(reach) and reach <= 2 * tool.pixels
}

test "any scene can be sketched, and has something for the darkest ink" (scene: Scene, tool: Tool) {
  set_time_limit(120s)
  expect sketched(scene, Gouge { width: tool.millimeters() }, 1).sorted_into_tones().tones.has(5)
}
