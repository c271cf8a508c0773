// Joining has to end, because each join shortens the total of the plan's boundaries.
part of slivers

// Each side that lies between two tones is counted from both of its pixels.
spec fn total_boundary(plan: Plan) -> Int {
  opaque

  claim result >= 0

  sum_of_pairs(plan.tones.size, (at, next) => edge(plan, at, next))
}

spec fn edge(plan: Plan, at: Int, next: Int) -> Int {
  if beside(plan, at).has(next) and plan.tones.get(at) != plan.tones.get(next) { 1 } else { 0 }
}

spec fn sum_of_pairs(size: Size, term: fn(Int, Int) -> Int) -> Int {
  range_list(0, size).sum(at => range_list(0, size).sum(next => term(at, next)))
}

// This is 1 if the side from `at` to `next` leads out of these pixels and onto `tone`.
spec fn way_out(plan: Plan, pixels: [Int], tone: Tone, at: Int, next: Int) -> Int {
  if pixels.has(at)
      and beside(plan, at).has(next)
      and not pixels.has(next)
      and plan.tones.get(next) == tone {
    1
  } else {
    0
  }
}

proof fn sum_over_plan(pixels: [Int], size: Size, term: fn(Int) -> Int) {
  require pixels.all_distinct(at => at) and pixels.all(at => 0 <= at < size)
  require every at in 0..size { pixels.has(at) or term(at) == 0 }
  claim range_list(0, size).sum(term) == pixels.sum(term)

  kept = range_list(0, size).filter(at => pixels.has(at))
  prove every at in pixels { kept.has(at) } by { prove range_list(0, size)[at] == at }
  same_members(kept, pixels)
  filter_sum(range_list(0, size), at => pixels.has(at), term)
  permutation_sum(kept, pixels, term)
}

proof fn boundary_is_ways_out(plan: Plan, tool_width: Int, pixels: [Int], own: Tone, tone: Tone) {
  require is_piece(plan, tool_width, pixels, own)
  claim boundary(plan, pixels, tone)
    == sum_of_pairs(plan.tones.size, (at, next) => way_out(plan, pixels, tone, at, next))

  all = range_list(0, plan.tones.size)
  sum_over_plan(
    pixels,
    plan.tones.size,
    at => all.sum(next => way_out(plan, pixels, tone, at, next)),
  )
  prove every at in pixels {
    all.sum(next => way_out(plan, pixels, tone, at, next))
      == beside(plan, at).count(next => not pixels.has(next) and plan.tones.get(next) == tone)
  } by {
    beside_is_in_plan(plan, at)
    sum_over_plan(beside(plan, at), plan.tones.size, next => way_out(plan, pixels, tone, at, next))
  }
}

// A term that's added both ways round counts twice in the sum.
proof fn sums_balance(
  size: Size,
  after: fn(Int, Int) -> Int,
  lost: fn(Int, Int) -> Int,
  before: fn(Int, Int) -> Int,
  gained: fn(Int, Int) -> Int,
) {
  require every a in 0..size {
    every b in 0..size {
      after(a, b) + lost(a, b) + lost(b, a) == before(a, b) + gained(a, b) + gained(b, a)
    }
  }

  claim sum_of_pairs(size, after) + 2 * sum_of_pairs(size, lost)
    == sum_of_pairs(size, before) + 2 * sum_of_pairs(size, gained)

  all = range_list(0, size)

  sums_of_three(
    all,
    a => all.sum(b => after(a, b)),
    a => all.sum(b => lost(a, b)),
    a => all.sum(b => lost(b, a)),
    a => all.sum(b => before(a, b)),
    a => all.sum(b => gained(a, b)),
    a => all.sum(b => gained(b, a)),
  )
  sum_by_rows_or_columns(
    all,
    all,
    lost,
    a => all.sum(b => lost(a, b)),
    a => all.sum(b => lost(b, a)),
  )
  sum_by_rows_or_columns(
    all,
    all,
    gained,
    a => all.sum(b => gained(a, b)),
    a => all.sum(b => gained(b, a)),
  )
}

proof fn sums_of_three(
  all: [Int],
  a: fn(Int) -> Int,
  b: fn(Int) -> Int,
  c: fn(Int) -> Int,
  d: fn(Int) -> Int,
  e: fn(Int) -> Int,
  f: fn(Int) -> Int,
) {
  require every x in all { a(x) + b(x) + c(x) == d(x) + e(x) + f(x) }
  claim all.sum(a) + all.sum(b) + all.sum(c) == all.sum(d) + all.sum(e) + all.sum(f)
}

proof fn beside_is_in_plan(plan: Plan, at: Int) {
  require 0 <= at < plan.tones.size
  claim beside(plan, at).all_distinct(next => next)
  claim beside(plan, at).all(next => 0 <= next < plan.tones.size)
}

// The piece loses its boundary with `tone`, and gains one with the tone that it had.
proof fn join_shortens_boundaries(
  before: Plan,
  after: Plan,
  tool_width: Int,
  pixels: [Int],
  own: Tone,
  tone: Tone,
) {
  require is_piece(before, tool_width, pixels, own) and is_repainted(before, after, pixels, tone)
  claim total_boundary(after)
    == total_boundary(before)
      + 2 * boundary(before, pixels, own)
      - 2 * boundary(before, pixels, tone)

  size = before.tones.size
  prove every at in 0..size {
    every next in 0..size {
      edge(after, at, next)
          + way_out(before, pixels, tone, at, next)
          + way_out(before, pixels, tone, next, at)
        == edge(before, at, next)
          + way_out(before, pixels, own, at, next)
          + way_out(before, pixels, own, next, at)
    }
  } by {
    prove beside(before, at).has(next) == beside(before, next).has(at) by {
      if beside(before, at).has(next) { beside_is_mutual(before, at, next) }
    }
  }

  sums_balance(
    size,
    (at, next) => edge(after, at, next),
    (at, next) => way_out(before, pixels, tone, at, next),
    (at, next) => edge(before, at, next),
    (at, next) => way_out(before, pixels, own, at, next),
  )

  // This is what's gained.
  boundary_is_ways_out(before, tool_width, pixels, own, own)

  // This is what's lost.
  boundary_is_ways_out(before, tool_width, pixels, own, tone)
}

proof fn piece_fits_plan(plan: Plan, tool_width: Int, pixels: [Int], own: Tone) {
  require is_connected(plan, pixels) and every at in pixels { is_thin(plan, tool_width, at, own) }
  claim pixels.size <= plan.tones.size

  pigeonhole_in_range(pixels, at => at, 0, plan.tones.size)
}
