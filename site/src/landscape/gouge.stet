// The pattern of marks in which a gouge cuts a gradient.
import ./curves { ease, mix, scatter, wander }

// A `Tool` is one of the sizes that she can choose, and a Gouge is that tool at work on one sketch.
// `width` is the tool's, in millimeters, and `scale` is the millimeters in a unit of the sketch.
pub data Gouge { width: F64, scale: F64 }

// This many widths of the tool and some millimeters more, in the sketch's units. The gouge doesn't
// scale with the landscape, so this is the same real length on every block.
pub fn Gouge.span(self, widths: F64, and_mm: F64 = 0.0) -> F64 {
  (and_mm + widths * @width) / @scale
}

// The distance between rows of marks. It leaves room for a cut and a ridge that are each wider than
// the tool.
pub fn Gouge.pitch(self) -> F64 { @span(2.5, and_mm: 0.5) }

// The grain at a point that's `along` the direction of cutting and `across` it. Grooves and ridges
// alternate, and each rises and falls about once every `length` pitches. So as a shade lightens,
// separate cuts open, swell and run together, until only short ridges are left.
pub fn Gouge.grain(self, seed: Int, along: F64, across: F64, length: F64 = 4.0) -> F64 {
  travel = along / (@pitch() * length)
  rows = across / @pitch()
  groove_row = rows.floor()
  groove = mix(-0.08, 0.56, swell(2 * seed, groove_row, travel))
  ridge = mix(0.44, 1.08, swell(2 * seed + 1, (rows + 0.5).floor(), travel))

  // A groove has a rounded floor, so a mark soon opens wide enough to survive.
  mix(groove, ridge, ease(0.12, 0.88, (2.0 * (rows - groove_row) - 1.0).abs()))
}

fn swell(seed: Int, row: F64, travel: F64) -> F64 {
  row_seed = seed * 1000 + row.to_int_clamped(-1000, 1000)
  wander(row_seed, travel + scatter(row_seed, -1))
}
