// What to call an ink, and what to warn a beginner about.
import ./rules/inks { InkOrder, Rgb, ink_count }
import ./shelf { Pigment }

// Two colors that are closer than this in lightness are hard to tell apart in a print.
const least_contrast = 4

pub fn name(ink: Rgb) -> Text {
  nearest = Pigment.all.min_by(pigment => distance(ink, Rgb(pigment.code)))
    else panic("the shelf isn't empty")
  if Rgb(nearest.code) == ink { nearest.label } else { "{nearest.label} mix #{ink.hex()}" }
}

fn distance(a: Rgb, b: Rgb) -> Int {
  (Int(a.red) - b.red).pow(2) + (Int(a.green) - b.green).pow(2) + (Int(a.blue) - b.blue).pow(2)
}

pub fn warnings(order: InkOrder, paper: Rgb) -> List<Text> {
  var found = List<Text>()
  if paper.lightness() - order.inks[0].lightness() < least_contrast {
    found.push(
      "Ink 1 is about as light as the paper, or lighter, so the sun won't stand out as the brightest thing."
    )
  }

  for later in 1..ink_count {
    if order.inks[later - 1].lightness() - order.inks[later].lightness() < least_contrast {
      found.push(
        "Inks {later} and {later + 1} are almost equally light, so their shapes may run together."
      )
    }
  }

  found
}
