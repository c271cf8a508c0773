// Finds the parts of a plan that are at least as wide as the tool.
import ./plan { Plan }

// A rectangle of pixels. It includes its left and top, but not its right and bottom.
pub data Area { left: Int, top: Int, right: Int, bottom: Int }

// The disc that the tool's tip covers. Each offset leads from the top left of the disc's square to
// one of its pixels, in a plan's list of tones.
pub type Footprint {
  diameter: Int,
  center: Int,
  offsets: List<Int>,
  // The pixels that the disc gains when it slides one pixel to the right.
  leading_edge: List<Int>,
}

pub fn Footprint.new(diameter: Int, plan_width: Size) -> Footprint {
  require diameter >= 1

  var cells = List<(Int, Int)>()
  for y in 0..diameter {
    for x in 0..diameter {
      if is_in_disc(x, y, diameter) { cells.push((x, y)) }
    }
  }

  // A disc that doesn't fit nearly always fails at its rim, so the rim is tried first.
  cells.sort_by(((x, y)) => -reach(x, y, diameter))
  leading_cells = cells.filter(((x, y)) => not is_in_disc(x + 1, y, diameter))
  Footprint {
    diameter,
    center: (diameter - 1) / 2 * (plan_width + 1),
    offsets: cells.map(((x, y)) => y * plan_width + x),
    leading_edge: leading_cells.map(((x, y)) => y * plan_width + x),
  }
}

// The square of a pixel's distance from the disc's center, measured in half pixels.
fn reach(x: Int, y: Int, diameter: Int) -> Int {
  (2 * x + 1 - diameter).pow(2) + (2 * y + 1 - diameter).pow(2)
}

fn is_in_disc(x: Int, y: Int, diameter: Int) -> Bool { reach(x, y, diameter) <= diameter.pow(2) }

// A pixel is wide if the disc can cover it while lying wholly on one tone. This marks every pixel
// of each such disc that overlaps `area`.
pub fn Footprint.mark_wide(self, plan: Plan, area: Area, edit is_wide: [Bool]) {
  claim every at in 0..is_wide.size { is_wide[at] or not (old is_wide)[at] }

  left = max(area.left - @diameter + 1, 0)
  right = min(area.right, plan.width - @diameter + 1)
  for y in max(area.top - @diameter + 1, 0)..min(area.bottom, plan.height - @diameter + 1) {
    var fits = false
    for corner in y * plan.width + left..y * plan.width + right {
      untried = if fits { @leading_edge[..] } else { @offsets[..] }
      tone = plan.tones[corner + @center]
      fits = untried.all(offset => plan.tones[corner + offset] == tone)
      if fits {
        for offset in untried { is_wide[corner + offset] = true }
      }
    }
  }
}
