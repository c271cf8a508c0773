fn ordered(codes: [u32]) -> List<Rgb> { InkOrder(codes.map(code => Rgb(code))).inks }

test "inks are ordered by how light they look, and not by the sum of their channels" {
  yellow_green_magenta_red_blue: List<u32> = [0xffff00, 0x00ff00, 0xff00ff, 0xff0000, 0x0000ff]
  expect ordered([0x0000ff, 0xff00ff, 0xffff00, 0xff0000, 0x00ff00])
    == yellow_green_magenta_red_blue.map(code => Rgb(code))
}

test "an ink that's chosen twice is printed twice" {
  expect ordered([0x000000, 0x808080, 0xffffff, 0x808080, 0x000000]).map(ink => ink.red)
    == [255, 128, 128, 0, 0]
}

test "different inks that are equally light keep the order of their pots" {
  (green, violet) = (Rgb(0x3d8a29), Rgb(0x9856eb))
  expect green.luminance() == violet.luminance()
  for later in 1..ink_count {
    for earlier in 0..later {
      for (first, second) in [(green, violet), (violet, green)] {
        var pots: Pots = [Rgb(0x000000), Rgb(0xffffff), Rgb(0x202020), Rgb(0xe0e0e0), Rgb(0x404040)]
        pots[earlier] = first
        pots[later] = second
        expect InkOrder(pots).inks.filter(ink => ink.red != ink.green) == [first, second]
      }
    }
  }
}

test "lightness matches the published values of L*" {
  codes: List<u32> = [0x000000, 0x0a0a0a, 0x0000ff, 0x777777, 0xff0000, 0x00ff00, 0xffffff]
  expect codes.map(code => Rgb(code).lightness()) == [0, 3, 32, 50, 53, 88, 100]
}

test "the lightness that's shown never rises from one stage to the next" (pots: [Rgb; 5]) {
  shown = InkOrder(pots.map(pot => pot)).inks.map(ink => ink.lightness())
  expect shown == shown.sorted().reversed()
}
