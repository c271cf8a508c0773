fn counts(sizes: [(Int, Int)]) -> List<(Int, Int)> {
  sizes.map(((width, height)) => {
    found = layout(Block { width, height })
    (Int(found.parts.size), found.sheet_count())
  })
}

test "the count of parts and of sheets changes just past each limit" {
  expect counts([(75, 75), (210, 155), (155, 210)]) == [(0, 6)].repeat(3)
  expect counts([(211, 155), (156, 156), (170, 250)]) == [(1, 11)].repeat(3)
  expect counts([(251, 170), (297, 210), (320, 250), (75, 320)]) == [(2, 16)].repeat(4)
  expect counts([(320, 251), (320, 320)]) == [(4, 26)].repeat(2)
}

test "A4's two parts are side by side, or one above the other once it's turned" {
  expect layout(Block { width: 297, height: 210 }) == Layout {
    way: :upright,
    parts: [
      Part { left: 0, top: 0, right: 153, bottom: 210 },
      Part { left: 143, top: 0, right: 297, bottom: 210 },
    ],
  }

  expect layout(Block { width: 210, height: 297 }) == Layout {
    way: :on_its_side,
    parts: [
      Part { left: 0, top: 0, right: 210, bottom: 153 },
      Part { left: 0, top: 143, right: 210, bottom: 297 },
    ],
  }
}

test "a part has two marks for each neighbor, and none if it's the only one" {
  mark_counts = [(156, 156), (297, 210), (320, 320)].map(((width, height)) => {
    block = Block { width, height }
    layout(block).parts.map(part => Int(marks(block, part).size))
  })

  expect mark_counts == [[0], [2, 2], [4, 4, 4, 4]]
}
