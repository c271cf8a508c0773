import colors
import ./shelf { InkSet, Paper }

test "an ink from the shelf has its own name, and any other is named for the nearest" {
  expect name(Rgb(0xc4574a)) == "Madder"
  expect name(Rgb(0x000000)) == "Lamp black mix #000000"
  expect name(Rgb(0xffffff)) == "White" and name(Rgb(0xf8f8f8)) == "White mix #f8f8f8"
}

test "the ready-made sets keep their names" {
  expect InkSet.all.map(set => set.pots().map(name).join(", ")) == [
    "Naples yellow, Apricot, Madder, Mulberry, Indigo",
    "Ice blue, Cerulean, Delft blue, Prussian blue, Lamp black",
    "Primrose, Lichen, Verdigris, Viridian, Spruce",
    "Shell pink, Rose, Heather, Violet, Indigo",
    "Naples yellow, Ochre, Burnt sienna, Viridian, Burnt umber",
    "Pearl gray, Ash gray, Vermilion, Slate, Lamp black",
  ]
}

test "no set on the shelf draws a warning on white or cream paper" (set: InkSet) {
  for paper in [Paper.white, :cream] {
    expect warnings(InkOrder(set.pots()), Rgb(paper.code)).is_empty()
  }
}

test "an ink never has the name of another, however little they differ" (ink: Rgb, level: u8) {
  shelved = Pigment.all.map(pigment => Rgb(pigment.code))
  near = [Rgb { ..ink, red: level }, Rgb { ..ink, green: level }, Rgb { ..ink, blue: level }]
  for other in shelved + near { expect (name(other) == name(ink)) == (other == ink) }
}

test "a name that isn't on the shelf ends with the code to mix that ink again" (ink: Rgb) {
  expect Pigment.all.any(pigment => Rgb(pigment.code) == ink and pigment.label == name(ink))
    or name(ink).cut_last(' ').1 is some(code)
      and code.size == 7
      and colors.parse(code) == ink.color()
}
