import random
import ../landscape/landscape { Tool }
import ./plan { plan_of }
import ./sliver_model

fn cleaned(picture: Str, tool_width: Int) -> Plan { without_slivers(plan_of(picture), tool_width) }

test "a sliver joins the longest boundary, whether that's lighter or darker, larger or smaller" {
  expect cleaned("1135555 1135555 1115555 1115555", 2) == plan_of("1115555 ".repeat(4))
  expect cleaned("2222355 2222355 2222555 2222555", 2) == plan_of("2222555 ".repeat(4))
}

test "boundaries with separate shapes of one tone are added together" {
  expect cleaned("11311 11411 44444 44444", 2).tones[2] == 1
}

test "a tie goes to the darker tone" {
  expect cleaned("11244 11244", 2) == plan_of("11444 11444")
  expect cleaned("44211 44211", 2) == plan_of("44411 44411")
}

test longest_boundary {
  [], 2              => 2
  [1, 4, 2, 0], 3    => 4
  [5, 0, 1, 1, 0], 3 => 1
  [5, 2, 0], 2       => 2
}

test "a stripe stays if it's as wide as the tool, and goes if it's a pixel narrower" {
  stripes = "111144411111 ".repeat(4)
  expect cleaned(stripes, 3) == plan_of(stripes)
  expect cleaned(stripes, 4) == plan_of("111111111111 ".repeat(4))
}

test "a whisker is trimmed from a shape that's otherwise wide" {
  expect cleaned("55000 55000 55555 55000 55000", 2) == plan_of("55000 ".repeat(5))
}

test "the square corners of a wide shape stay" {
  blank_row = "0".repeat(14) + " "
  picture = blank_row.repeat(5) + "00000333300000 ".repeat(4) + blank_row.repeat(5)
  expect cleaned(picture, 4) == plan_of(picture)
}

test "a thin stripe that another's join has made wide enough stays" {
  expect cleaned("23411 23411", 2) == plan_of("33311 33311")
}

test "a boundary doesn't wrap round from one side of the block to the other" {
  expect cleaned("31155 31155 31155", 2) == plan_of("11155 11155 11155")
}

test "an empty plan, or one of a single tone that's smaller than the tool, is left alone" {
  empty = Plan { width: 0, height: 0, tones: [] }
  expect without_slivers(empty, 3) == empty
  expect cleaned("22 22", 5) == plan_of("22 22")
}

// Overlapping rectangles make specks, whiskers, necks and corners of every size.
fn patchwork(seed: u32) -> Plan {
  var rng = random.new(seed)
  (width, height) = (rng.between(1, 14), rng.between(1, 12))
  var tones = List.filled(width * height, Tone(0))
  for _ in 0..rng.between(2, 14) {
    (left, top, tone) = (rng.below(width), rng.below(height), Tone(rng.below(6)))
    right = min(left + rng.between(1, 8), width)
    for y in top..min(top + rng.between(1, 8), height) {
      tones[y * width + left..y * width + right].fill(tone)
    }
  }

  Plan { width, height, tones }
}

type ToolWidth = Int where 1 <= it <= 6

test "it agrees with a plain model, and leaves no sliver" (seed: u32, tool_width: ToolWidth) {
  before = patchwork(seed)
  after = without_slivers(before, tool_width)
  expect after == sliver_model.cleaned(before, tool_width)
  expect sliver_model.cleaned(after, tool_width) == after
}

test "nothing that's as wide as the tool is ever changed" (seed: u32, tool_width: ToolWidth) {
  before = patchwork(seed)
  after = without_slivers(before, tool_width)
  for (x, y) in sliver_model.wide_pixels(before, tool_width) {
    expect after.tones[y * before.width + x] == before.tones[y * before.width + x]
  }
}

// Bars and dots that are about as wide as the tool, on a block that's two or three tools across.
fn bars_and_dots(seed: u32, tool_width: Int) -> Plan {
  var rng = random.new(seed)
  width = rng.between(2 * tool_width, 3 * tool_width)
  height = rng.between(2 * tool_width, 3 * tool_width)
  var tones = List.filled(width * height, Tone(0))
  for _ in 0..rng.between(2, 6) {
    (left, top, tone) =
      (rng.below(width - tool_width), rng.below(height - tool_width), Tone(rng.below(6)))
    (across, along) = (tool_width + rng.between(-1, 1), rng.between(1, 3 * tool_width))
    shape = match rng.below(3) {
      0 => sliver_model.disc(across)
      1 => sliver_model.all_pixels(across, along)
      else => sliver_model.all_pixels(along, across)
    }

    for (x, y) in shape {
      if left + x < width and top + y < height { tones[(top + y) * width + left + x] = tone }
    }
  }

  Plan { width, height, tones }
}

test "it agrees with the plain model for each real tool" (seed: u32) {
  set_time_limit(120s)
  for tool in Tool.all {
    before = bars_and_dots(seed, tool.pixels)
    expect without_slivers(before, tool.pixels) == sliver_model.cleaned(before, tool.pixels)
  }
}

test "the model's two ways of finding wide pixels agree" (seed: u32, tool: Tool) {
  for drawn in [patchwork(seed), bars_and_dots(seed, tool.pixels)] {
    expect sliver_model.wide_pixels_by_rows(drawn, tool.pixels)
      == sliver_model.wide_pixels(drawn, tool.pixels)
  }
}

// A whole block of one tone, with a dot, a level bar and an upright bar that are `width` across.
fn block_with_shapes(width: Int) -> Plan {
  var tones = List.filled(1200 * 900, Tone(2))
  for (x, y) in sliver_model.disc(width) { tones[(851 + y) * 1200 + 1151 + x] = 5 }
  for (x, y) in sliver_model.all_pixels(1200, width) { tones[(101 + y) * 1200 + x] = 0 }
  for (x, y) in sliver_model.all_pixels(width, 600) { tones[(300 + y) * 1200 + x] = 3 }
  Plan { width: 1200, height: 900, tones }
}

test "at full size, shapes just as wide as a real tool stay, and those a pixel narrower go" {
  set_time_limit(120s)
  width = Tool.all[each(0..Tool.all.size)].pixels
  expect without_slivers(block_with_shapes(width), width) == block_with_shapes(width)
  expect without_slivers(block_with_shapes(width - 1), width).tones.all(tone => tone == 2)
}
