// Finds the parts of a plan that are at least as wide as the tool.
import ./plan { Plan }
import ./wideness { Disc, covers, is_on_block, is_round, is_wide_at, lies_on_tone }

part proofs/footprint

// A rectangle of pixels. It includes its left and top, but not its right and bottom.
pub data Area { left: Int, top: Int, right: Int, bottom: Int }

// Whether the disc's square has any pixel of the area.
pub spec fn overlaps(disc: Disc, area: Area) -> Bool {
  area.left - disc.diameter < disc.left < area.right
    and area.top - disc.diameter < disc.top < area.bottom
}

// The disc that the tool's tip covers. Each offset leads from the top left of the disc's square to
// one of its pixels, in a plan's list of tones.
pub type Footprint {
  pub readonly diameter: Int,
  pub readonly plan_width: Size,
  center: Int,
  offsets: List<Int>,
  // The pixels that the disc gains when it slides one pixel to the right.
  leading_edge: List<Int>,
}
  claim every offset in @offsets { is_offset(offset, @diameter, @plan_width) }
  claim every offset: Int {
    if is_offset(offset, @diameter, @plan_width) { @offsets.has(offset) }
  }
  claim @offsets.has(@center)
  // After a slide, what isn't on the leading edge was covered before, and so was the center.
  claim every offset in @leading_edge { @offsets.has(offset) }
  claim every offset in @offsets { @leading_edge.has(offset) or @offsets.has(offset + 1) }
  claim @offsets.has(@center + 1) or every offset in @offsets { @leading_edge.has(offset) }

spec fn is_offset(offset: Int, diameter: Int, plan_width: Size) -> Bool {
  opaque

  any y in 0..diameter {
    any x in 0..diameter { is_round(x, y, diameter) and offset == y * plan_width + x }
  }
}

pub fn Footprint.new(diameter: Int, plan_width: Size) -> Footprint {
  require diameter >= 1
  claim result.diameter == diameter and result.plan_width == plan_width

  var cells = List<(Int, Int)>()
  for y in 0..diameter {
    invariant every row in 0..y {
      every column in 0..diameter {
        if is_round(column, row, diameter) { cells.has((column, row)) }
      }
    }

    for x in 0..diameter {
      if is_in_disc(x, y, diameter) { cells.push((x, y)) }
    }
  }

  // A disc that doesn't fit nearly always fails at its rim, so the rim is tried first.
  cells.sort_by(((x, y)) => -reach(x, y, diameter))
  leading_cells = cells.filter(((x, y)) => not is_in_disc(x + 1, y, diameter))
  offsets = cells.map(((x, y)) => y * plan_width + x)
  leading_edge = leading_cells.map(((x, y)) => y * plan_width + x)
  proof center_is_covered(diameter, plan_width)
  prove every cell in cells { is_round(cell.0, cell.1, diameter) }
  prove every row in 0..diameter {
    every column in 0..diameter {
      if is_round(column, row, diameter) { cells.has((column, row)) }
    }
  }

  prove every row in 0..diameter {
    every column in 0..diameter {
      if is_round(column, row, diameter) { offsets.has(row * plan_width + column) }
    }
  }

  prove every i in 0..cells.size { is_offset(offsets[i], diameter, plan_width) } by {
    cell_is_offset(cells[i].0, cells[i].1, diameter, plan_width)
  }

  prove every i in 0..cells.size {
    leading_edge.has(offsets[i]) or (diameter > 1 and offsets.has(offsets[i] + 1))
  }

  Footprint {
    diameter,
    plan_width,
    center: (diameter - 1) / 2 * (plan_width + 1),
    offsets,
    leading_edge,
  }
}

// The square of a pixel's distance from the disc's center, measured in half pixels.
fn reach(x: Int, y: Int, diameter: Int) -> Int {
  (2 * x + 1 - diameter).pow(2) + (2 * y + 1 - diameter).pow(2)
}

fn is_in_disc(x: Int, y: Int, diameter: Int) -> Bool {
  claim if diameter >= 1 { result == is_round(x, y, diameter) }

  reach(x, y, diameter) <= diameter.pow(2)
}

// A pixel is wide if the disc can cover it while lying wholly on one tone. This marks every pixel
// of each such disc that overlaps `area`.
pub fn Footprint.mark_wide(self, plan: Plan, area: Area, edit is_wide: [Bool]) {
  proved require @plan_width == plan.width and is_wide.size == plan.tones.size
  claim every at in 0..is_wide.size { is_wide[at] or not (old is_wide)[at] }
  claim every at in 0..is_wide.size {
    if is_wide[at] { (old is_wide)[at] or is_wide_at(plan, @diameter, at) }
  }

  claim every disc: Disc {
    every at in 0..is_wide.size {
      if disc.diameter == @diameter
          and overlaps(disc, area)
          and covers(disc, plan.width, at)
          and lies_on_tone(disc, plan, plan.tones[at]) {
        is_wide[at]
      }
    }
  } by {
    done_disc_is_marked(self, plan, disc, at, is_wide)
  }

  left = max(area.left - @diameter + 1, 0)
  right = min(area.right, plan.width - @diameter + 1)
  top = max(area.top - @diameter + 1, 0)
  for y in top..min(area.bottom, plan.height - @diameter + 1) {
    invariant every disc: Disc {
      if top <= disc.top < y and left <= disc.left < right {
        is_done(self, plan, disc.top * plan.width + disc.left, is_wide)
      }
    }

    @mark_row(plan, y, left, right, edit is_wide)
  }
}

// Slides the disc along one row.
fn Footprint.mark_row(self, plan: Plan, y: Int, left: Int, right: Int, edit is_wide: [Bool]) {
  proved require @plan_width == plan.width and is_wide.size == plan.tones.size
  proved require 0 <= y <= plan.height - @diameter
    and 0 <= left
    and right <= plan.width - @diameter + 1
  claim every at in 0..is_wide.size { is_wide[at] or not (old is_wide)[at] }
  claim every at in 0..is_wide.size {
    if is_wide[at] { (old is_wide)[at] or is_wide_at(plan, @diameter, at) }
  }

  claim every corner in y * plan.width + left..y * plan.width + right {
    is_done(self, plan, corner, is_wide)
  }

  var fits = false
  for corner in y * plan.width + left..y * plan.width + right {
    invariant if fits {
      corner > y * plan.width + left and has_one_tone(self, plan, corner - 1)
    }

    untried = if fits { @leading_edge[..] } else { @offsets[..] }
    tone = plan.tones[corner + @center]
    fits = untried.all(offset => plan.tones[corner + offset] == tone)

    // Trying just the leading edge gives the same answer as trying the whole disc.
    prove fits == has_one_tone(self, plan, corner)
    if fits {
      proof fitting_disc_is_wide(
        self,
        plan,
        Disc { left: corner - y * plan.width, top: y, diameter: @diameter },
        corner,
      )
      for offset in untried { is_wide[corner + offset] = true }
    }
  }
}
