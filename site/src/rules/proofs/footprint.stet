// Ties a footprint's offsets to the discs of wideness.stet.
part of footprint

// The disc has its center, and so did the disc that was one pixel to the left.
proof fn center_is_covered(diameter: Int, plan_width: Size) {
  require diameter >= 1

  spec half = (diameter - 1) / 2
  claim is_offset(half * (plan_width + 1), diameter, plan_width)
  claim diameter == 1 or is_offset(half * (plan_width + 1) + 1, diameter, plan_width)

  prove is_round(half, half, diameter)
  if diameter > 1 { prove is_round(half + 1, half, diameter) }
}

proof fn cell_is_offset(x: Int, y: Int, diameter: Int, plan_width: Size) {
  claim if is_round(x, y, diameter) { is_offset(y * plan_width + x, diameter, plan_width) }
}

proof fn covers_by_offset(disc: Disc, plan_width: Size, at: Int) {
  claim covers(disc, plan_width, at)
    == is_offset(at - (disc.top * plan_width + disc.left), disc.diameter, plan_width)
}

// A disc that's on the block never wraps round from one side to the other.
pub proof fn stays_on_block(disc: Disc, width: Size, height: Size, at: Int) {
  require is_on_block(disc, width, height) and covers(disc, width, at)
  claim 0 <= at < width * height
  claim disc.left <= at % width < disc.left + disc.diameter
  claim disc.top <= at / width < disc.top + disc.diameter
}

spec fn has_one_tone(tip: Footprint, plan: Plan, corner: Int) -> Bool {
  every offset in tip.offsets {
    plan.tones.get(corner + offset) == plan.tones.get(corner + tip.center)
  }
}

// The disc at this corner has been marked, if it fits.
spec fn is_done(tip: Footprint, plan: Plan, corner: Int, is_wide: [Bool]) -> Bool {
  if has_one_tone(tip, plan, corner) {
    every offset in tip.offsets { is_wide.get(corner + offset) == true }
  }
}

proof fn fitting_disc_is_wide(tip: Footprint, plan: Plan, disc: Disc, corner: Int) {
  require tip.plan_width == plan.width and tip.diameter == disc.diameter
  require is_on_block(disc, plan.width, plan.height) and corner == disc.top * plan.width + disc.left
  require has_one_tone(tip, plan, corner)
  claim every offset in tip.offsets { is_wide_at(plan, tip.diameter, corner + offset) } by {
    prove every at in 0..plan.tones.size {
      if covers(disc, plan.width, at) { plan.tones[at] == plan.tones[corner + offset] }
    } by {
      covers_by_offset(disc, plan.width, at)
    }
  }
}

proof fn done_disc_is_marked(tip: Footprint, plan: Plan, disc: Disc, at: Int, is_wide: [Bool]) {
  require tip.plan_width == plan.width and tip.diameter == disc.diameter
  require 0 <= at < plan.tones.size
  require covers(disc, plan.width, at) and lies_on_tone(disc, plan, plan.tones[at])
  require is_done(tip, plan, disc.top * plan.width + disc.left, is_wide)
  claim is_wide.get(at) == true

  corner = disc.top * plan.width + disc.left
  prove every offset in tip.offsets { plan.tones.get(corner + offset) == plan.tones[at] }

  covers_by_offset(disc, plan.width, at)
}
