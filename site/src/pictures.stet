// Turns plans into pixels for a canvas.
import ./rules/inks { InkOrder, Rgb }
import ./rules/plan { Plan }
import ./rules/stages { Stage, Surface }

// Each pixel is four bytes, which are its red, green, blue and opacity.
pub data Image { width: Size, height: Size, bytes: List<u8> }

// The color of each tone, starting with the bare paper.
pub fn tone_colors(paper: Rgb, order: InkOrder) -> List<Rgb> { [paper] + order.inks }

// The paper after this stage has been printed.
pub fn print(plan: Plan, stage: Int, colors: [Rgb]) -> Image {
  tones = stages.paper_after(plan, stage)
  image(plan, at => colors[tones[at]])
}

// These differ in lightness too, so that a guide can be read from a printer that has no color.
pub table guide_color(surface: Surface) -> Rgb {
  :cut_now     => Rgb(0xc42b1c)
  :raised      => Rgb(0xc9c2b4)
  :cut_earlier => Rgb(0xffffff)
}

const stripe_color = Rgb(0xe8664f)
const stripe_pixels = 5

// What's to be cut is striped, so that nobody takes it for a red ink.
pub fn guide(plan: Plan, stage: Stage) -> Image {
  surfaces = stages.guide(plan, stage)
  colors = Surface.all.map(surface => guide_color(surface))
  image(plan, at => {
    is_on_stripe = (at % plan.width + at / plan.width) % (2 * stripe_pixels) < stripe_pixels
    if surfaces[at] == :cut_now and is_on_stripe { stripe_color } else { colors[Int(surfaces[at])] }
  })
}

fn image(plan: Plan, color_at: fn(Int) -> Rgb) -> Image {
  var bytes = List.filled(4 * plan.tones.size, u8(255))
  for at in 0..plan.tones.size {
    color = color_at(at)
    bytes[4 * at] = color.red
    bytes[4 * at + 1] = color.green
    bytes[4 * at + 2] = color.blue
  }

  Image { width: plan.width, height: plan.height, bytes }
}
