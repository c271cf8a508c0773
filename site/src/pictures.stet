// Turns plans into pixels for a canvas.
import ./rules/inks { InkOrder, Rgb }
import ./rules/plan { Plan }
import ./rules/stages

// Each pixel is four bytes, which are its red, green, blue and opacity.
pub data Image { width: Size, height: Size, bytes: List<u8> }

// The color of each tone, starting with the bare paper.
pub fn tone_colors(paper: Rgb, order: InkOrder) -> List<Rgb> { [paper] + order.inks }

// The paper after this stage has been printed.
pub fn print(plan: Plan, stage: Int, colors: [Rgb]) -> Image {
  tones = stages.paper_after(plan, stage)
  image(plan, at => colors[tones[at]])
}

fn image(plan: Plan, color_at: fn(Int) -> Rgb) -> Image {
  var bytes = List.filled(4 * plan.tones.size, u8(255))
  for at in 0..plan.tones.size {
    color = color_at(at)
    bytes[4 * at] = color.red
    bytes[4 * at + 1] = color.green
    bytes[4 * at + 2] = color.blue
  }

  Image { width: plan.width, height: plan.height, bytes }
}
