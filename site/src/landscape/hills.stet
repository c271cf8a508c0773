// Ranges of hills, which darken as they come nearer and fade into mist at their feet.
import ./curves { ease, mix, ramp, scatter, wander, zigzag }
import ./gouge { Gouge }
import ./scene { Hills, share }
import ./sketch { Paint, Sketch }
import ./sky { Sun }

// `nearness` is 0 for the farthest range and 1 for the nearest. `rise` is the most that its crest
// can stand above its `base`, and `spacing` is about how far it is from a peak to a valley.
type Range { seed: Int, nearness: F64, base: F64, rise: F64, spacing: F64, ruggedness: F64 }

pub fn paint(edit picture: Sketch, hills: Hills, horizon: F64, light: Sun, gouge: Gouge) {
  // In a tall frame the ranges stand one above another, where higher peaks would be needles.
  steepness = picture.frame.stature() / picture.frame.tallness
  for index in 0..hills.range_count() {
    nearness = F64(index) / F64(max(hills.range_count() - 1, 1))
    top = horizon * mix(0.22, 0.85, share(hills.height)) * mix(1.0, 0.24, nearness.pow(0.75))
    range = Range {
      seed: hills.seed * 50 + index * 10,
      nearness,
      base: horizon - top * (1.0 - steepness),
      rise: top * steepness,
      spacing: mix(25.0, 48.0, nearness) * picture.frame.spread(),
      ruggedness: share(hills.ruggedness) * mix(1.0, 0.3, nearness),
    }

    paint_range(edit picture, range, horizon, share(hills.mist), light, gouge)
  }
}

// Peaks and valleys alternate. This is the height of one of them, from 0 to 1.
fn Range.turning_height(self, knot: Int) -> F64 {
  chance = scatter(@seed, knot)
  if knot.floor_mod(2) == 0 { mix(0.66, 1.0, chance) } else { mix(0.36, 0.58, chance) }
}

fn Range.position(self, x: F64) -> F64 {
  x / @spacing + 2.0 * scatter(@seed + 1, 0) + 0.8 * wander(@seed + 2, x / 70.0)
}

// The range's broad outline, as a distance from the top of the block.
fn Range.outline(self, x: F64) -> F64 {
  position = @position(x)
  knot = position.floor().to_int_clamped()
  straight = position - position.floor()
  progress = mix(ease(0.0, 1.0, straight), straight, ramp(0.1, 0.6, @ruggedness))
  @base - @rise * mix(@turning_height(knot), @turning_height(knot + 1), progress)
}

fn Range.crest(self, x: F64) -> F64 {
  crags = 7.0 * zigzag(@seed + 3, x / 6.0) + 3.0 * zigzag(@seed + 4, x / 2.6) - 5.0
  @outline(x) + crags * @ruggedness
}

// The line between light and shadow wanders as it comes down from a peak.
fn Range.faces(self, light: Sun, x: F64, y: F64, depth: F64) -> Bool {
  swerve = (zigzag(@seed + 5, y / 3.4) - 0.5) * min(2.0 * depth, 17.0) * @ruggedness
  position = @position(x + swerve + 0.25 * depth)
  nearest_peak = (position / 2.0).round() * 2.0
  (position > nearest_peak) == (@position(light.x) > nearest_peak)
}

fn paint_range(
  edit picture: Sketch,
  range: Range,
  horizon: F64,
  mist: F64,
  light: Sun,
  gouge: Gouge,
) {
  darkest = if range.nearness > 0.6 { 4.0 } else { 3.0 }

  // A range that's lifted has a longer flank, for the mist and the snow to fade over.
  lift = horizon - range.base
  for column in picture.columns() {
    (x, crest, outline) = (column.x, range.crest(column.x), range.outline(column.x))
    line = gouge.span(1.1, and_mm: 0.4) * (range.crest(x + 0.5) - range.crest(x - 0.5)).hypot(1.0)

    // One cut along the top parts this range from a farther one of the same tone.
    if picture.shade_at(x, crest - line) > darkest - 0.7 {
      picture.paint(column, crest - line, crest, _ => Paint { shade: darkest - 1.0 })
    }

    picture.paint(column, crest, horizon, y => {
      depth = y - crest

      // A solid line along the crest keeps the range apart from whatever is behind it.
      if depth < line { return Paint { shade: darkest } }

      haze = 2.8 * mist * ramp(3.0, 12.0 + 0.4 * range.rise + 0.7 * lift, depth)
      is_sunlit = range.nearness == 0.0 and range.faces(light, x, y, depth)
      shade = if is_sunlit { mix(0.0, 2.0, ramp(4.0, 26.0 + 0.5 * lift, depth)) } else { darkest }
      Paint {
        shade: min(shade, max(darkest - haze, 1.0)),
        grain: gouge.grain(range.seed, x, 0.85 * y - 0.6 * outline),
      }
    })
  }
}
