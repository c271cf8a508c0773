import ./rules/plan { plan_of }

fn sample() -> Landscape {
  Landscape { shades: [0, 25, 110, 250], rough: plan_of("0125"), plan: plan_of("0225") }
}

test "the sketch blends the two inks on either side of each shade" {
  codes: List<u32> = [0xffffff, 0xc9ff01, 0x646464, 0x320064, 0x202020, 0x010203]
  expect smooth(sample(), codes.map(code => Rgb(code))).bytes
    == [255, 255, 255, 255, 228, 255, 128, 255, 90, 80, 100, 255, 1, 2, 3, 255]
}

test "just the pixels that changed tone are pink, and they're what is counted" {
  bytes = slivers(sample()).bytes
  expect [0, 4, 8, 12].map(at => bytes[at] != bytes[at + 1]) == [false, true, false, false]
  expect sample().sliver_percent() == 25.0
}
