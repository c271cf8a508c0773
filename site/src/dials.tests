import ./landscape/landscape
import ./rules/block { Block, extreme_blocks, first_block }

test "a dial sets its own part of the scene and no other" (scene: Scene, dial: Dial, to: Percent) {
  var turned = scene
  setting(edit turned, dial) = to
  for other in Dial.all {
    expect setting(turned, other) == if other == dial { to } else { setting(scene, other) }
  }
}

test "regrowing moves no dial" (scene: Scene, seed: Seed) {
  var regrown = scene
  regrow_all(edit regrown, seed)
  expect Dial.all.all(dial => setting(regrown, dial) == setting(scene, dial))
}

test "a dial stops at its steps, and at its ends" {
  expect [-40.0, 12.0, 13.0, 88.0, 900.0].map(at => Int(Dial.ranges.nearest_stop(at)))
    == [0, 0, 25, 100, 100]
}

fn shades(scene: Scene, block: Block = first_block) -> List<u8> {
  landscape.sketched(scene, block, :fine, 1).shades
}

test "every dial changes the picture on any shape of block, and can be turned to either end" {
  block = (extreme_blocks.list() + [first_block])[each(0..5)]
  dial = Dial.all[each(0..Dial.all.size)]
  var low = Scene {}, high = Scene {}
  setting(edit low, dial) = 0
  setting(edit high, dial) = 100
  expect shades(low, block: block) != shades(high, block: block)
}

test "regrowing any one layer changes the picture" {
  var regrown = Scene {}
  regrow(edit regrown, Layer.all[each(0..4)], 77)
  expect shades(regrown) != shades(Scene {})
}
