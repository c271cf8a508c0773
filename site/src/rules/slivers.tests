import random
import ./plan { plan_of }
import ./sliver_model

fn cleaned(picture: Str, tool_width: Int) -> Plan { without_slivers(plan_of(picture), tool_width) }

test "a sliver joins the longest border, whether that's lighter or darker, larger or smaller" {
  expect cleaned("1135555 1135555 1115555 1115555", 2) == plan_of("1115555 ".repeat(4))
  expect cleaned("2222355 2222355 2222555 2222555", 2) == plan_of("2222555 ".repeat(4))
}

test "borders with separate shapes of one tone are added together" {
  expect cleaned("11311 11411 44444 44444", 2).tones[2] == 1
}

test "a tie goes to the darker tone" {
  expect cleaned("11244 11244", 2) == plan_of("11444 11444")
  expect cleaned("44211 44211", 2) == plan_of("44411 44411")
}

test longest_border {
  [], 2              => 2
  [1, 4, 2, 0], 3    => 4
  [5, 0, 1, 1, 0], 3 => 1
  [5, 2, 0], 2       => 2
}

test "a stripe stays if it's as wide as the tool, and goes if it's a pixel narrower" {
  stripes = "111144411111 ".repeat(4)
  expect cleaned(stripes, 3) == plan_of(stripes)
  expect cleaned(stripes, 4) == plan_of("111111111111 ".repeat(4))
}

test "a whisker is trimmed from a shape that's otherwise wide" {
  expect cleaned("55000 55000 55555 55000 55000", 2) == plan_of("55000 ".repeat(5))
}

test "the square corners of a wide shape stay" {
  blank_row = "0".repeat(14) + " "
  picture = blank_row.repeat(5) + "00000333300000 ".repeat(4) + blank_row.repeat(5)
  expect cleaned(picture, 4) == plan_of(picture)
}

test "a thin stripe that another's join has made wide enough stays" {
  expect cleaned("23411 23411", 2) == plan_of("33311 33311")
}

test "a border doesn't wrap round from one side of the block to the other" {
  expect cleaned("31155 31155 31155", 2) == plan_of("11155 11155 11155")
}

test "an empty plan, or one of a single tone that's smaller than the tool, is left alone" {
  empty = Plan { width: 0, height: 0, tones: [] }
  expect without_slivers(empty, 3) == empty
  expect cleaned("22 22", 5) == plan_of("22 22")
}

// Overlapping rectangles make specks, whiskers, necks and corners of every size.
fn patchwork(seed: u32) -> Plan {
  var rng = random.new(seed)
  (width, height) = (rng.between(1, 14), rng.between(1, 12))
  var tones = List.filled(width * height, Tone(0))
  for _ in 0..rng.between(2, 14) {
    (left, top, tone) = (rng.below(width), rng.below(height), Tone(rng.below(6)))
    right = min(left + rng.between(1, 8), width)
    for y in top..min(top + rng.between(1, 8), height) {
      tones[y * width + left..y * width + right].fill(tone)
    }
  }

  Plan { width, height, tones }
}

type ToolWidth = Int where 1 <= it <= 6

test "it agrees with a plain model, and leaves no sliver" (seed: u32, tool_width: ToolWidth) {
  before = patchwork(seed)
  after = without_slivers(before, tool_width)
  expect after == sliver_model.cleaned(before, tool_width)
  expect sliver_model.cleaned(after, tool_width) == after
}

test "nothing that's as wide as the tool is ever changed" (seed: u32, tool_width: ToolWidth) {
  before = patchwork(seed)
  after = without_slivers(before, tool_width)
  for (x, y) in sliver_model.wide_pixels(before, tool_width) {
    expect after.tones[y * before.width + x] == before.tones[y * before.width + x]
  }
}
