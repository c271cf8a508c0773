// What it means for a pixel to be as wide as the tool. Only claims use this, and it shares no code
// with footprint.stet, which finds such pixels.
import ./plan { Plan, Tone }

// A disc, placed by the top left pixel of its square.
pub spec data Disc { left: Int, top: Int, diameter: Int }

// Whether a disc has this pixel of its square, which it does if it has the pixel's middle. The
// distances are doubled, to keep them whole.
pub spec fn is_round(x: Int, y: Int, diameter: Int) -> Bool {
  across = 2 * x + 1 - diameter
  down = 2 * y + 1 - diameter
  0 <= x < diameter and 0 <= y < diameter and across * across + down * down <= diameter * diameter
}

pub spec fn covers(disc: Disc, plan_width: Size, at: Int) -> Bool {
  opaque

  any y in 0..disc.diameter {
    any x in 0..disc.diameter {
      is_round(x, y, disc.diameter) and at == (disc.top + y) * plan_width + disc.left + x
    }
  }
}

pub spec fn is_on_block(disc: Disc, width: Size, height: Size) -> Bool {
  0 <= disc.left <= width - disc.diameter and 0 <= disc.top <= height - disc.diameter
}

pub spec fn lies_on_tone(disc: Disc, plan: Plan, tone: Tone) -> Bool {
  is_on_block(disc, plan.width, plan.height) and every at in 0..plan.tones.size {
    if covers(disc, plan.width, at) { plan.tones[at] == tone }
  }
}

// A pixel is wide if a disc as wide as the tool can cover it while staying on its tone.
pub spec fn is_wide_at(plan: Plan, tool_width: Int, at: Int) -> Bool {
  opaque

  0 <= at < plan.tones.size and any disc: Disc {
    disc.diameter == tool_width
      and covers(disc, plan.width, at)
      and lies_on_tone(disc, plan, plan.tones[at])
  }
}

// The marks are on all the wide pixels, and on no others.
pub spec fn marks_wide(marks: [Bool], plan: Plan, tool_width: Int) -> Bool {
  marks.size == plan.tones.size
    and every at in 0..marks.size { marks[at] == is_wide_at(plan, tool_width, at) }
}

// Every pixel that was wide still is, and has the same tone.
pub spec fn keeps_wide(before: Plan, after: Plan, tool_width: Int) -> Bool {
  after.width == before.width
    and after.height == before.height
    and every at in 0..before.tones.size {
      if is_wide_at(before, tool_width, at) {
        after.tones.get(at) == before.tones[at] and is_wide_at(after, tool_width, at)
      }
    }
}
