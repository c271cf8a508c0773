import ./shelf { InkSet, Paper }

test "an ink from the shelf has its own name, and any other is named for the nearest" {
  expect name(Rgb(0xc4574a)) == "Madder"
  expect name(Rgb(0x000000)) == "Lamp black mix"
}

test "no set on the shelf draws a warning on white or cream paper" (set: InkSet) {
  for paper in [Paper.white, :cream] {
    expect warnings(InkOrder(set.pots()), Rgb(paper.code)).is_empty()
  }
}
