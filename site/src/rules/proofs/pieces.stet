// The search finds a whole piece and its boundaries, so a pass that joins nothing leaves no sliver.
part of slivers

spec fn listed(pixel: Int?) -> [Int] {
  if pixel is some(at) { [at] } else { [] }
}

// The neighbors on a pixel's first `count` sides.
spec fn neighbors(plan: Plan, at: Int, count: Int) -> [Int] {
  opaque

  if 1 <= count <= Side.all.size and 0 <= at < plan.tones.size {
    neighbors(plan, at, count - 1) + listed(neighbor(plan, at, Side.all[count - 1]))
  } else {
    []
  }
}

proof fn neighbors_are_beside(plan: Plan, at: Int) {
  require 0 <= at < plan.tones.size
  claim beside(plan, at) == neighbors(plan, at, 4)
}

proof fn next_side(plan: Plan, at: Int, index: Int) {
  require 0 <= at < plan.tones.size and 0 <= index < 4
  claim neighbors(plan, at, index + 1)
    == neighbors(plan, at, index) + listed(neighbor(plan, at, Side.all[index]))
  claim if neighbor(plan, at, Side.all[index]) is some(next) { beside(plan, at).has(next) }
}

proof fn stays_connected(plan: Plan, pixels: [Int], from: Int, next: Int) {
  require is_connected(plan, pixels) and not pixels.has(next)
  require 0 <= from < pixels.size and beside(plan, pixels[from]).has(next)
  claim is_connected(plan, pixels + [next])
}

// These pixels have been noted as found from `start`, and no other note has changed.
spec fn is_noted(pixels: [Int], start: Int, before: [i32], after: [i32]) -> Bool {
  after.size == before.size and every at in 0..after.size {
    if pixels.has(at) { after[at] == start } else { after[at] == before[at] }
  }
}

proof fn beside_is_mutual(plan: Plan, at: Int, next: Int) {
  require beside(plan, at).has(next)
  claim beside(plan, next).has(at)
}

// How many of these pixels have `tone`, and can't be in a piece whose tone is `own`.
spec fn outside_count(plan: Plan, tool_width: Int, pixels: [Int], own: Tone, tone: Tone) -> Int {
  pixels.count(at => not is_thin(plan, tool_width, at, own) and plan.tones.get(at) == tone)
}

spec fn outline_count(plan: Plan, tool_width: Int, pixels: [Int], own: Tone, tone: Tone) -> Int {
  pixels.sum(at => outside_count(plan, tool_width, beside(plan, at), own, tone))
}

proof fn boundary_is_outline(plan: Plan, tool_width: Int, pixels: [Int], own: Tone, tone: Tone) {
  require is_piece(plan, tool_width, pixels, own)
  claim boundary(plan, pixels, tone) == outline_count(plan, tool_width, pixels, own, tone)

  prove every at in pixels {
    beside(plan, at).count(next => not pixels.has(next) and plan.tones.get(next) == tone)
      == outside_count(plan, tool_width, beside(plan, at), own, tone)
  } by {
    prove every next in beside(plan, at) {
      pixels.has(next) == is_thin(plan, tool_width, next, own)
    }
  }
}

// Going along one piece, you never enter or leave another.
proof fn all_in_or_all_out(
  plan: Plan,
  tool_width: Int,
  first: [Int],
  second: [Int],
  own: Tone,
  later: Int,
) {
  require is_piece(plan, tool_width, first, own) and is_piece(plan, tool_width, second, own)
  require 0 <= later < first.size
  claim second.has(first[later]) == second.has(first[0])
  decreases later

  prove every earlier in 0..later {
    if beside(plan, first[earlier]).has(first[later]) {
      second.has(first[later]) == second.has(first[0])
    }
  } by {
    all_in_or_all_out(plan, tool_width, first, second, own, earlier)
    beside_is_mutual(plan, first[earlier], first[later])
  }
}

proof fn pieces_that_meet_are_one(
  plan: Plan,
  tool_width: Int,
  first: [Int],
  second: [Int],
  own: Tone,
  shared: Int,
) {
  require is_piece(plan, tool_width, first, own) and is_piece(plan, tool_width, second, own)
  require first.has(shared) and second.has(shared)
  claim is_permutation(first, second)

  prove every i in 0..first.size { second.has(first[i]) == second.has(first[0]) } by {
    all_in_or_all_out(plan, tool_width, first, second, own, i)
  }

  prove every i in 0..second.size { first.has(second[i]) == first.has(second[0]) } by {
    all_in_or_all_out(plan, tool_width, second, first, own, i)
  }

  same_members(first, second)
}

proof fn same_members(first: [Int], second: [Int]) {
  require first.all_distinct(at => at) and second.all_distinct(at => at)
  require first.all(at => second.has(at)) and second.all(at => first.has(at))
  claim is_permutation(first, second)
}

spec fn is_in_no_sliver(plan: Plan, tool_width: Int, at: Int) -> Bool {
  opaque

  every pixels: List<Int> {
    every own: Tone {
      not (pixels.has(at) and is_sliver(plan, tool_width, pixels, own))
    }
  }
}

// A piece that stays is no sliver, in whatever order its pixels are listed.
proof fn corner_is_no_sliver(plan: Plan, tool_width: Int, corner: [Int], tone: Tone, at: Int) {
  require is_piece(plan, tool_width, corner, tone) and corner.has(at)
  require every other: Tone {
    boundary(plan, corner, other) <= boundary(plan, corner, tone)
  }

  claim is_in_no_sliver(plan, tool_width, at)

  prove every pixels: List<Int> {
    every own: Tone {
      if pixels.has(at) and is_piece(plan, tool_width, pixels, own) {
        not is_sliver(plan, tool_width, pixels, own)
      }
    }
  } by {
    pieces_that_meet_are_one(plan, tool_width, pixels, corner, tone, at)
    prove every other: Tone {
      boundary(plan, pixels, other) == boundary(plan, corner, other)
    } by {
      boundary_is_outline(plan, tool_width, pixels, tone, other)
    }
  }
}

proof fn no_sliver_is_left(plan: Plan, tool_width: Int) {
  require every at in 0..plan.tones.size {
    is_wide_at(plan, tool_width, at) or is_in_no_sliver(plan, tool_width, at)
  }

  claim has_no_sliver(plan, tool_width)

  prove every pixels: List<Int> {
    every own: Tone {
      if is_piece(plan, tool_width, pixels, own) { not is_sliver(plan, tool_width, pixels, own) }
    }
  } by {
    if pixels.size > 0 { prove is_thin(plan, tool_width, pixels[0], own) }
  }
}
