// Inks, and the order in which they're printed.
import colors

pub const ink_count = 5

pub data Rgb { red: u8, green: u8, blue: u8 }

// Reads a color that's written as 0xRRGGBB.
pub fn Rgb.new(code: u32) -> Rgb {
  Rgb { red: u8.wrap(code >> 16), green: u8.wrap(code >> 8), blue: u8.wrap(code) }
}

pub fn Rgb.color(self) -> colors.Color { colors.rgb(@red, @green, @blue) }

// Six digits, as in f4d58d.
pub fn Rgb.hex(self) -> Text { "{@red.hex(2)}{@green.hex(2)}{@blue.hex(2)}" }

// The light that each level of an sRGB channel gives off, in millionths.
const light_at_level: List<u32> = List.filled_by(256, level => {
  u32((colors.srgb_to_linear(F64(level) / 255.0) * 1e6).round().to_int_clamped(0, 1_000_000))
})

// Relative luminance. It's a whole number so that two inks compare the same way on every device.
pub fn Rgb.luminance(self) -> Int {
  2126 * Int(light_at_level[@red])
    + 7152 * Int(light_at_level[@green])
    + 722 * Int(light_at_level[@blue])
}

// How light the color looks, from 0 for black to 100 for white. This is CIE L*.
pub fn Rgb.lightness(self) -> Int {
  share = F64(@luminance()) / 1e10
  lightness = if share > 0.008856 { 116.0 * share.cbrt() - 16.0 } else { 903.3 * share }
  lightness.round().to_int_clamped(0, 100)
}

// The inks as someone chose them, in any order.
pub type Pots = List<Rgb> where it.size == ink_count

// The inks in the order that they go on the paper. None is lighter than one before it.
pub type InkOrder { pub readonly inks: Pots }
  claim every later in 0..ink_count {
    every earlier in 0..later { @inks[earlier].luminance() >= @inks[later].luminance() }
  }

pub fn InkOrder.new(pots: Pots) -> InkOrder {
  claim is_permutation(result.inks, pots)

  // Inks that are equally light keep the order of their pots.
  claim keeps_ties(result.inks, pots, (a, b) => a.luminance() > b.luminance())

  InkOrder { inks: pots.sorted_by(ink => -ink.luminance()) }
}

// This doesn't rest on how luminance is weighed. An ink is never printed over one that has less
// red, less green and less blue, which it couldn't hide.
pub proof fn pale_never_covers_dark(order: InkOrder, earlier: Int, later: Int) {
  require 0 <= earlier < later < ink_count

  spec under = order.inks[earlier]
  spec over = order.inks[later]
  claim not (over.red > under.red and over.green > under.green and over.blue > under.blue)

  higher_level_gives_more_light(under.red, over.red)
  higher_level_gives_more_light(under.green, over.green)
  higher_level_gives_more_light(under.blue, over.blue)
}

proof fn higher_level_gives_more_light(low: u8, high: u8) {
  claim if low < high { light_at_level[low] < light_at_level[high] }

  if low < high {
    prove light_at_level[high - 1] < light_at_level[high]
    higher_level_gives_more_light(low, high - 1)
  }
}
