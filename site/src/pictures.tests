import ./rules/plan { plan_of }

fn sample() -> Landscape {
  Landscape { shades: [0, 25, 110, 250], rough: plan_of("0125"), plan: plan_of("0225") }
}

test "the sketch blends the two inks on either side of each shade" {
  codes: List<u32> = [0xffffff, 0xc9ff01, 0x646464, 0x320064, 0x202020, 0x010203]
  expect smooth(sample(), codes.map(code => Rgb(code))).bytes
    == [255, 255, 255, 255, 228, 255, 128, 255, 90, 80, 100, 255, 1, 2, 3, 255]
}

test "just the pixels that changed tone are pink, and they're what is counted" {
  bytes = slivers(sample()).bytes
  expect [0, 4, 8, 12].map(at => bytes[at] != bytes[at + 1]) == [false, true, false, false]
  expect sample().sliver_percent() == 25.0
}

test "a part has six pixels to the millimeter, from its own place in the guide" {
  bytes = List.filled_by(18 * 24, at => at).flat_map(at => [u8(at % 18), u8(at / 18), 0, 255])
  piece =
    cropped(Image { width: 18, height: 24, bytes }, Part { left: 1, top: 2, right: 3, bottom: 3 })
  expect (piece.width, piece.height, piece.bytes.size) == (12, 6, 288)
  expect piece.bytes[..4] == [6, 12, 0, 255] and piece.bytes[284..] == [17, 17, 0, 255]
}
