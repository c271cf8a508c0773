// A slow, plain version of the rule for slivers, which shares no code with the real one.
import ./plan { Plan }

pub type Pixel = (Int, Int)

fn tone_at(plan: Plan, pixel: Pixel) -> Int? {
  (x, y) = pixel
  if 0 <= x < plan.width and 0 <= y < plan.height {
    Int(plan.tones[y * plan.width + x])
  } else {
    none
  }
}

pub fn all_pixels(width: Int, height: Int) -> List<Pixel> {
  List.filled_by(width * height, at => (at % width, at / width))
}

fn beside(pixel: Pixel) -> List<Pixel> {
  (x, y) = pixel
  [(x - 1, y), (x + 1, y), (x, y - 1), (x, y + 1)]
}

pub fn disc(diameter: Int) -> List<Pixel> {
  radius = F64(diameter) / 2.0
  all_pixels(diameter, diameter)
    .filter(((x, y)) => (F64(x) + 0.5 - radius).hypot(F64(y) + 0.5 - radius) <= radius)
}

pub fn wide_pixels(plan: Plan, tool_width: Int) -> Set<Pixel> {
  tip = disc(tool_width)
  var wide = Set<Pixel>()
  for (left, top) in all_pixels(plan.width, plan.height) {
    covered = tip.map(((x, y)) => (left + x, top + y))
    tone = tone_at(plan, covered[0]) else continue
    if covered.all(pixel => tone_at(plan, pixel) == tone) {
      for pixel in covered { wide.add(pixel) }
    }
  }

  wide
}

fn thin_piece(plan: Plan, wide: Set<Pixel>, start: Pixel) -> Set<Pixel> {
  var piece = Set<Pixel>(), waiting: List<Pixel> = [start]
  while waiting.pop() is some(pixel) {
    if piece.has(pixel) or wide.has(pixel) { continue }
    if tone_at(plan, pixel) != tone_at(plan, start) { continue }
    piece.add(pixel)
    waiting.append(beside(pixel))
  }

  piece
}

fn boundary_length(plan: Plan, piece: Set<Pixel>, tone: Int) -> Int {
  var length = 0
  for pixel in piece {
    length += beside(pixel).count(next => not piece.has(next) and tone_at(plan, next) == tone)
  }

  length
}

pub fn cleaned(before: Plan, tool_width: Int) -> Plan {
  var plan = before, wide = wide_pixels(before, tool_width), seen = Set<Pixel>()
  for start in all_pixels(before.width, before.height) {
    if wide.has(start) or seen.has(start) { continue }
    piece = thin_piece(plan, wide, start)
    own = tone_at(plan, start)
    ranked =
      [0, 1, 2, 3, 4, 5].sorted_by(tone => (boundary_length(plan, piece, tone), own == tone, tone))
    for (x, y) in piece {
      seen.add((x, y))
      plan.tones[y * before.width + x] = u8(ranked[5])
    }

    if own != ranked[5] { wide = wide_pixels(plan, tool_width) }
  }

  if plan == before { plan } else { cleaned(plan, tool_width) }
}

// The same as `wide_pixels`, but quick enough for a whole block, since it tries each row of the
// disc at once.
pub fn wide_pixels_by_rows(plan: Plan, tool_width: Int) -> Set<Pixel> {
  var run_to_right = List.filled(plan.tones.size, 1)
  for at in reverse 0..plan.tones.size {
    if (at + 1) % plan.width > 0 and plan.tones[at + 1] == plan.tones[at] {
      run_to_right[at] += run_to_right[at + 1]
    }
  }

  tip = disc(tool_width)
  rows = List.filled_by(tool_width, row => {
    length = tip.count(((_, y)) => y == row)
    (row * plan.width + (tool_width - length) / 2, length)
  })

  var is_wide = List.filled(plan.tones.size, false)
  for top in 0..=plan.height - tool_width {
    for corner in top * plan.width..=(top + 1) * plan.width - tool_width {
      tone = plan.tones[corner + rows[0].0]
      fits = rows.all(
        ((start, length)) => plan.tones[corner + start] == tone
          and run_to_right[corner + start] >= length
      )
      if not fits { continue }
      for (start, length) in rows { is_wide[corner + start..corner + start + length].fill(true) }
    }
  }

  Set.of(all_pixels(plan.width, plan.height).filter(((x, y)) => is_wide[y * plan.width + x]))
}

// The first pixel of the first sliver.
pub fn first_sliver(plan: Plan, wide: Set<Pixel>) -> Pixel? {
  var seen = Set<Pixel>()
  for start in all_pixels(plan.width, plan.height) {
    if wide.has(start) or seen.has(start) { continue }
    piece = thin_piece(plan, wide, start)
    own_boundary = boundary_length(plan, piece, tone_at(plan, start) else panic("it's in the plan"))
    if [0, 1, 2, 3, 4, 5].any(tone => boundary_length(plan, piece, tone) > own_boundary) {
      return start
    }

    for pixel in piece { seen.add(pixel) }
  }

  none
}
