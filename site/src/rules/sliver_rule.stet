// What a sliver is, and what becomes of it. Only claims use this, and it shares no code with
// slivers.stet, which does the work.
import ./plan { Plan, Tone }
import ./wideness { is_wide_at }

part proofs/joins

// The pixels that share a side with this one.
pub spec fn beside(plan: Plan, at: Int) -> [Int] {
  opaque

  if not 0 <= at < plan.tones.size { return [] }
  (x, y) = (at % plan.width, at / plan.width)
  (if x > 0 { [at - 1] } else { [] })
    + (if x + 1 < plan.width { [at + 1] } else { [] })
    + (if y > 0 { [at - plan.width] } else { [] })
    + (if y + 1 < plan.height { [at + plan.width] } else { [] })
}

pub spec fn is_thin(plan: Plan, tool_width: Int, at: Int, tone: Tone) -> Bool {
  plan.tones.get(at) == tone and not is_wide_at(plan, tool_width, at)
}

// Each pixel is listed once, and each but the first is beside an earlier one.
pub spec fn is_connected(plan: Plan, pixels: [Int]) -> Bool {
  opaque

  pixels.all_distinct(at => at) and every later in 1..pixels.size {
    any earlier in 0..later { beside(plan, pixels[earlier]).has(pixels[later]) }
  }
}

// A piece is a connected patch of thin pixels of one tone, with no more of them beside it.
pub spec fn is_piece(plan: Plan, tool_width: Int, pixels: [Int], own: Tone) -> Bool {
  opaque

  is_connected(plan, pixels) and every at in pixels {
    is_thin(plan, tool_width, at, own) and every next in beside(plan, at) {
      if is_thin(plan, tool_width, next, own) { pixels.has(next) }
    }
  }
}

// How many sides of these pixels face another pixel that has this tone. SPEC.md calls this their
// border, but in the code that word is kept for the block's dark rim.
pub spec fn boundary(plan: Plan, pixels: [Int], tone: Tone) -> Int {
  opaque

  pixels.sum(
    at => beside(plan, at).count(next => not pixels.has(next) and plan.tones.get(next) == tone)
  )
}

// A sliver is a piece that has a longer boundary with some other tone than with its own.
pub spec fn is_sliver(plan: Plan, tool_width: Int, pixels: [Int], own: Tone) -> Bool {
  is_piece(plan, tool_width, pixels, own)
    and any other: Tone { boundary(plan, pixels, other) > boundary(plan, pixels, own) }
}

pub spec fn has_no_sliver(plan: Plan, tool_width: Int) -> Bool {
  opaque

  every pixels: List<Int> {
    every own: Tone { not is_sliver(plan, tool_width, pixels, own) }
  }
}

// No tone has a longer boundary with these pixels, and no darker one has as long a boundary.
pub spec fn has_longest_boundary(plan: Plan, pixels: [Int], tone: Tone) -> Bool {
  longest = boundary(plan, pixels, tone)
  every other: Tone {
    if other > tone {
      boundary(plan, pixels, other) < longest
    } else {
      boundary(plan, pixels, other) <= longest
    }
  }
}

pub spec fn is_repainted(before: Plan, after: Plan, pixels: [Int], tone: Tone) -> Bool {
  after.width == before.width
    and after.height == before.height
    and every at in 0..before.tones.size {
      after.tones.get(at) == if pixels.has(at) { tone } else { before.tones[at] }
    }
}

// One whole sliver has taken the tone with which it shares the longest boundary, and that's all.
pub spec fn is_join(before: Plan, after: Plan, tool_width: Int) -> Bool {
  opaque

  any pixels: List<Int> {
    any own: Tone {
      any tone: Tone {
        is_sliver(before, tool_width, pixels, own)
          and has_longest_boundary(before, pixels, tone)
          and is_repainted(before, after, pixels, tone)
      }
    }
  }
}

// Each plan follows from the one before it by a join.
pub spec data Joins { plans: List<Plan> }

pub spec fn Joins.lead(self, from: Plan, to: Plan, tool_width: Int) -> Bool {
  @plans.first() == from
    and @plans.last() == to
    and every step in 1..@plans.size { is_join(@plans[step - 1], @plans[step], tool_width) }
}

pub spec fn follows_by_joins(from: Plan, to: Plan, tool_width: Int) -> Bool {
  opaque

  any joins: Joins { joins.lead(from, to, tool_width) }
}
