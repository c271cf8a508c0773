// Turns plans into pixels for a canvas.
import ./landscape/landscape { Landscape, pixels_per_mm }
import ./landscape/sketch { levels_per_tone }
import ./rules/inks { InkOrder, Rgb, ink_count }
import ./rules/parts { Part }
import ./rules/plan { Plan }
import ./rules/stages { Stage, Surface }

// Each pixel is four bytes, which are its red, green, blue and opacity.
pub data Image { width: Size, height: Size, bytes: List<u8> }

spec fn Image.has_size_of(self, plan: Plan) -> Bool {
  @width == plan.width and @height == plan.height and @bytes.size == 4 * plan.tones.size
}

// Whether this pixel is opaque, and has this color.
spec fn Image.shows(self, at: Int, color: Rgb) -> Bool {
  @bytes.get(4 * at) == color.red
    and @bytes.get(4 * at + 1) == color.green
    and @bytes.get(4 * at + 2) == color.blue
    and @bytes.get(4 * at + 3) == 255
}

// The color of each tone, starting with the bare paper.
pub fn tone_colors(paper: Rgb, order: InkOrder) -> List<Rgb> {
  claim result.size == ink_count + 1 and result[0] == paper
  claim every stage: Stage { result.get(stage) == order.inks[stage - 1] }

  [paper] + order.inks
}

// The paper after this stage has been printed.
pub fn print(plan: Plan, stage: Int, colors: [Rgb]) -> Image {
  require 0 <= stage <= ink_count
  claim result.has_size_of(plan)
  claim every at, tone in stages.paper_after(plan, stage) {
    colors.get(tone) is some(color) and result.shows(at, color)
  }

  tones = stages.paper_after(plan, stage)
  image(plan, at => colors[tones[at]])
}

// The sketch as it would look if inks could blend.
pub fn smooth(grown: Landscape, colors: [Rgb]) -> Image {
  blends = List.filled_by(ink_count * levels_per_tone + 1, level => {
    tone = level / levels_per_tone
    blend(colors[tone], colors[min(tone + 1, ink_count)], level % levels_per_tone)
  })

  image(grown.plan, at => blends[grown.shades[at]])
}

fn blend(from: Rgb, to: Rgb, level: Int) -> Rgb {
  Rgb {
    red: blend_channel(from.red, to.red, level),
    green: blend_channel(from.green, to.green, level),
    blue: blend_channel(from.blue, to.blue, level),
  }
}

fn blend_channel(from: Int, to: Int, level: Int) -> u8 {
  u8(from + (to - from) * level / levels_per_tone)
}

const sliver_color = Rgb(0xff1a8c)

const grays = [
  Rgb(0xfafafa), Rgb(0xe2e2e2), Rgb(0xc6c6c6), Rgb(0xa4a4a4), Rgb(0x7c7c7c), Rgb(0x484848),
]

pub fn slivers(grown: Landscape) -> Image {
  image(grown.plan, at => if grown.was_sliver(at) {
    sliver_color
  } else {
    grays[grown.plan.tones[at]]
  })
}

// These differ in lightness too, so that a guide can be read from a printer that has no color.
pub table guide_color(surface: Surface) -> Rgb {
  :cut_now     => Rgb(0xc42b1c)
  :raised      => Rgb(0xc9c2b4)
  :cut_earlier => Rgb(0xffffff)
}

const stripe_color = Rgb(0xe8664f)
const stripe_pixels = 5

// What a carver takes this pixel of a guide to mean, going by the legend.
spec fn Image.meaning(self, at: Int) -> Surface? {
  if @shows(at, guide_color(:cut_now)) or @shows(at, stripe_color) { return :cut_now }
  if @shows(at, guide_color(:raised)) { return :raised }
  if @shows(at, guide_color(:cut_earlier)) { :cut_earlier } else { none }
}

// What's to be cut is striped, so that nobody takes it for a red ink.
pub fn guide(plan: Plan, stage: Stage) -> Image {
  claim result.has_size_of(plan)
  claim every at, surface in stages.guide(plan, stage) { result.meaning(at) == surface }

  surfaces = stages.guide(plan, stage)
  colors = Surface.all.map(surface => guide_color(surface))
  image(plan, at => {
    is_on_stripe = (at % plan.width + at / plan.width) % (2 * stripe_pixels) < stripe_pixels
    if surfaces[at] == :cut_now and is_on_stripe { stripe_color } else { colors[Int(surfaces[at])] }
  })
}

// No guide, as it's drawn, asks her to leave raised a place that an earlier one had her cut.
pub proof fn drawn_guides_nest(plan: Plan, earlier: Stage, later: Stage, at: Size) {
  require earlier < later and at < plan.tones.size
  claim if guide(plan, later).meaning(at) == :raised { guide(plan, earlier).meaning(at) == :raised }
}

// One part of a finished guide. Each of its rows is the run of the guide's that lies in the part.
pub fn cropped(whole: Image, part: Part) -> Image {
  // 6 is the promised scale, which is written out so as to check `pixels_per_mm`.
  require 0 <= part.left < part.right and 6 * part.right <= whole.width
  require 0 <= part.top < part.bottom and 6 * part.bottom <= whole.height
  claim result.width == 6 * (part.right - part.left)
    and result.height == 6 * (part.bottom - part.top)
  claim result.bytes.size == 4 * result.width * result.height
  claim every row in 0..result.height {
    every at in 0..4 * result.width {
      result.bytes.get(4 * row * result.width + at)
        == whole.bytes.get(4 * ((6 * part.top + row) * whole.width + 6 * part.left) + at)
    }
  }

  (left, top) = (part.left * pixels_per_mm, part.top * pixels_per_mm)
  (width, height) = (Size(part.width() * pixels_per_mm), Size(part.height() * pixels_per_mm))
  var bytes = List<u8>()
  for row in 0..height {
    invariant bytes.size == 4 * row * width
    invariant every done in 0..row {
      every at in 0..4 * width {
        bytes.get(4 * done * width + at)
          == whole.bytes.get(4 * ((top + done) * whole.width + left) + at)
      }
    }

    start = 4 * ((top + row) * whole.width + left)
    bytes.extend(whole.bytes[start..start + 4 * width])
  }

  Image { width, height, bytes }
}

fn image(plan: Plan, color_at: fn(Int) -> Rgb) -> Image {
  var bytes = List.filled(4 * plan.tones.size, u8(255))
  for at in 0..plan.tones.size {
    color = color_at(at)
    bytes[4 * at] = color.red
    bytes[4 * at + 1] = color.green
    bytes[4 * at + 2] = color.blue
  }

  Image { width: plan.width, height: plan.height, bytes }
}
