// A picture in smooth shades, before it's sorted into tones. Positions are in its frame's units.
import ../rules/block { Block }
import ../rules/border { is_in_border }
import ../rules/inks { ink_count }
import ../rules/plan { Plan, Tone }
import ./frame { Frame }

// A sketch has this many levels of shade from one tone to the next.
pub const levels_per_tone = 50

// `shade` runs from 0 for bare paper to 5 for the darkest ink. Where it falls between two tones,
// `grain` picks one of them. It runs from 0 to 1, and the lowest grain is cut away first.
pub data Paint { shade: F64, grain: F64 = 0.5 }

// A column of pixels, and how far its middle is from the left edge.
pub data Column { index: Int, x: F64 }

pub type Sketch {
  pub readonly frame: Frame,
  pub readonly width: Size,
  pub readonly height: Size,
  pub readonly shades: List<u8>,
  grains: List<u8>,
  pixels_per_unit: F64,
}

pub fn Sketch.new(block: Block, pixels_per_mm: Int) -> Sketch {
  frame = Frame(block)
  (width, height) = (Size(block.width * pixels_per_mm), Size(block.height * pixels_per_mm))
  pixels_per_unit = F64(pixels_per_mm) * frame.scale
  blank = List.filled(width * height, u8(0))
  Sketch { frame, width, height, shades: blank, grains: blank, pixels_per_unit }
}

fn Sketch.pixel(self, position: F64, limit: Size) -> Int {
  (position * @pixels_per_unit + 0.5).to_int_clamped(0, limit)
}

pub fn Sketch.columns(self, left: F64 = 0.0, right: F64 = F64.infinity()) -> List<Column> {
  var found = List<Column>()
  for index in @pixel(left, @width)..@pixel(right, @width) {
    found.push(Column { index, x: (F64(index) + 0.5) / @pixels_per_unit })
  }

  found
}

// Paints over part of a column. Whatever falls outside the block is left out.
pub fn Sketch.paint(edit self, column: Column, top: F64, bottom: F64, paint_at: fn(F64) -> Paint) {
  for row in @pixel(top, @height)..@pixel(bottom, @height) {
    paint = paint_at((F64(row) + 0.5) / @pixels_per_unit)
    at = row * @width + column.index
    level = paint.shade * F64(levels_per_tone) + 0.5
    @shades[at] = u8(level.to_int_clamped(0, ink_count * levels_per_tone))
    @grains[at] = u8((paint.grain * F64(levels_per_tone)).to_int_clamped(0, levels_per_tone - 1))
  }
}

// Paints the darkest shade over this many pixels along each edge.
pub fn Sketch.paint_border(edit self, pixels: Int) {
  require 0 <= pixels <= @width
  claim identical(self, Sketch { ..old self, shades: @shades }) and @shades.size == old @shades.size
  claim every at in 0..@width * @height {
    @shades.get(at)
      == if is_in_border(at, @width, @height, pixels) {
        u8(ink_count * levels_per_tone)
      } else {
        (old @shades).get(at)
      }
  }

  darkest = u8(ink_count * levels_per_tone)
  for row in 0..@height {
    (start, end) = (row * @width, (row + 1) * @width)
    reach = if pixels <= row < @height - pixels { pixels } else { @width }
    @shades[start..start + reach].fill(darkest)
    @shades[end - reach..end].fill(darkest)
  }
}

// The shade at the nearest point of the block.
pub fn Sketch.shade_at(self, x: F64, y: F64) -> F64 {
  F64(@shades[@pixel(y, @height - 1) * @width + @pixel(x, @width - 1)]) / F64(levels_per_tone)
}

// Sorts the shades into tones. A gradient comes out as gouge marks, which follow the grain.
pub fn Sketch.sorted_into_tones(self) -> Plan {
  tones =
    List.filled_by(@shades.size, at => Tone((Int(@shades[at]) + @grains[at]) / levels_per_tone))
  Plan { width: @width, height: @height, tones }
}
