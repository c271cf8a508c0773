// A lake that mirrors whatever has been painted above it.
import ./curves { ease, mix, ramp, wander }
import ./frame { Frame }
import ./gouge { Gouge }
import ./scene { Water, share }
import ./sketch { Paint, Sketch }
import ./sky { Sun }

// How far the lake's far shore is from the top of the block.
pub fn horizon(water: Water, frame: Frame) -> F64 {
  frame.height * mix(1.0, 0.48, share(water.level))
}

pub fn paint(edit picture: Sketch, water: Water, light: Sun, gouge: Gouge) {
  frame = picture.frame
  shore = horizon(water, frame)
  mirror = Reflection(picture, shore)
  mark_length = mix(8.0, 3.0, share(water.ripples))
  for column in picture.columns() {
    picture.paint(column, shore, frame.height, y => {
      distance = y - shore

      // A pale line parts the hills from their reflection.
      if distance < gouge.span(1.0, and_mm: 0.2) { return Paint { shade: 1.0 } }
      Paint {
        shade: surface_shade(water, frame, mirror, light, column.x, distance),
        grain: gouge.grain(water.seed, column.x, distance, length: mark_length),
      }
    })
  }
}

// `distance` is from the far shore.
fn surface_shade(
  water: Water,
  frame: Frame,
  mirror: Reflection,
  light: Sun,
  x: F64,
  distance: F64,
) -> F64 {
  nearness = distance / frame.tallness
  swell = wander(water.seed, distance / 2.6 + wander(water.seed + 1, x / 30.0))
  wave = (swell - 0.5) * share(water.ripples)
  reflected = mirror.shade_at(x + wave * (8.0 + 0.5 * nearness), distance)
  unlit = mix(1.2, 3.0, ramp(0.0, 50.0, nearness))
  shade = mix(unlit, reflected, share(water.reflection)) + 0.7 * wave
  glitter = ease(14.0 + 0.3 * nearness, 1.0, (x - light.x + 22.0 * wave).abs())
  mix(max(shade, 1.0), 0.35, glitter * ease(-4.0, 12.0, nearness))
}

// The land upside down and blurred, with a shade for each square unit. Without the blur, its
// edges would chop the water's long marks into crumbs.
type Reflection { width: F64, rows: List<List<F64>> }

fn Reflection.new(land: Sketch, shore: F64) -> Reflection {
  rows = List.filled_by((land.frame.height - shore).to_int_clamped(0) + 2, distance => {
    List.filled_by(land.frame.width.to_int_clamped(0) + 2, x => {
      blurred_shade(land, F64(x), shore - 2.0 - 1.25 * F64(distance))
    })
  })

  Reflection { width: land.frame.width, rows }
}

fn blurred_shade(land: Sketch, x: F64, y: F64) -> F64 {
  var total = 0.0
  for down in -1..=1 {
    for right in -5..=5 { total += land.shade_at(x + F64(right), y + 1.5 * F64(down)) }
  }

  total / 33.0
}

fn Reflection.shade_at(self, x: F64, distance: F64) -> F64 {
  across = x.clamp(0.0, @width)
  (column, row) = (across.to_int_clamped(), distance.to_int_clamped())
  upper = mix(@rows[row][column], @rows[row][column + 1], across - F64(column))
  lower = mix(@rows[row + 1][column], @rows[row + 1][column + 1], across - F64(column))
  mix(upper, lower, distance - F64(row))
}
