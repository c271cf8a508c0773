// Joining slivers never breaks a border that's as wide as the tool.
//
// Some of its pixels are thin, at the block's corners. But those on its inner edge are wide, so a
// thin piece of it touches no other tone, and is no sliver.
part of border

pub proof fn joins_keep_border(before: Plan, after: Plan, tool_width: Int, depth: Int) {
  require 1 <= tool_width <= depth and has_border(before, depth)
  require follows_by_joins(before, after, tool_width)
  claim has_border(after, depth)

  prove every joins: Joins {
    if joins.lead(before, after, tool_width) { has_border(after, depth) }
  } by {
    if joins.lead(before, after, tool_width) {
      each_plan_has_border(joins, before, after, tool_width, depth, joins.plans.size - 1)
    }
  }
}

proof fn each_plan_has_border(
  joins: Joins,
  first: Plan,
  last: Plan,
  tool_width: Int,
  depth: Int,
  step: Int,
) {
  require 1 <= tool_width <= depth and has_border(first, depth)
  require joins.lead(first, last, tool_width) and 0 <= step < joins.plans.size
  claim has_border(joins.plans[step], depth)
  decreases step

  if step > 0 {
    each_plan_has_border(joins, first, last, tool_width, depth, step - 1)
    one_join_keeps_border(joins.plans[step - 1], joins.plans[step], tool_width, depth)
  }
}

proof fn one_join_keeps_border(before: Plan, after: Plan, tool_width: Int, depth: Int) {
  require 1 <= tool_width <= depth and has_border(before, depth)
  require is_join(before, after, tool_width)
  claim has_border(after, depth)

  prove every pixels: List<Int> {
    every own: Tone {
      every at in pixels {
        if is_sliver(before, tool_width, pixels, own) {
          not is_in_border(at, before.width, before.height, depth)
        }
      }
    }
  } by {
    if is_sliver(before, tool_width, pixels, own)
        and is_in_border(at, before.width, before.height, depth) {
      piece_of_border_stays(before, tool_width, depth, pixels, own, at)
    }
  }
}

proof fn piece_of_border_stays(
  plan: Plan,
  tool_width: Int,
  depth: Int,
  pixels: [Int],
  own: Tone,
  found: Int,
) {
  require 1 <= tool_width <= depth and has_border(plan, depth)
  require is_piece(plan, tool_width, pixels, own)
  require pixels.has(found) and is_in_border(found, plan.width, plan.height, depth)
  claim not is_sliver(plan, tool_width, pixels, own)

  prove every i in 0..pixels.size {
    is_in_border(pixels[i], plan.width, plan.height, depth)
      == is_in_border(pixels[0], plan.width, plan.height, depth)
  } by {
    all_in_or_all_out(plan, tool_width, depth, pixels, own, i)
  }

  prove every at in pixels {
    every next in beside(plan, at) { plan.tones.get(next) == own }
  } by {
    inner_edge_is_wide(plan, tool_width, depth, at, next)
  }
}

// Going along a piece, you never enter or leave the border.
proof fn all_in_or_all_out(
  plan: Plan,
  tool_width: Int,
  depth: Int,
  pixels: [Int],
  own: Tone,
  later: Int,
) {
  require 1 <= tool_width <= depth and has_border(plan, depth)
  require is_piece(plan, tool_width, pixels, own) and 0 <= later < pixels.size
  claim is_in_border(pixels[later], plan.width, plan.height, depth)
    == is_in_border(pixels[0], plan.width, plan.height, depth)
  decreases later

  prove every earlier in 0..later {
    if beside(plan, pixels[earlier]).has(pixels[later]) {
      is_in_border(pixels[later], plan.width, plan.height, depth)
        == is_in_border(pixels[0], plan.width, plan.height, depth)
    }
  } by {
    all_in_or_all_out(plan, tool_width, depth, pixels, own, earlier)
    if beside(plan, pixels[earlier]).has(pixels[later]) {
      prove beside(plan, pixels[later]).has(pixels[earlier])

      // This rules out leaving the border.
      inner_edge_is_wide(plan, tool_width, depth, pixels[earlier], pixels[later])

      // This rules out entering it.
      inner_edge_is_wide(plan, tool_width, depth, pixels[later], pixels[earlier])
    }
  }
}

// A disc in the border can touch its inner edge at any point, with the middle of one of its sides.
proof fn inner_edge_is_wide(plan: Plan, tool_width: Int, depth: Int, at: Int, next: Int) {
  require 1 <= tool_width <= depth and has_border(plan, depth) and beside(plan, at).has(next)
  claim if is_in_border(at, plan.width, plan.height, depth) {
    is_in_border(next, plan.width, plan.height, depth) or is_wide_at(plan, tool_width, at)
  }

  if is_in_border(at, plan.width, plan.height, depth)
      and not is_in_border(next, plan.width, plan.height, depth) {
    (x, y) = (at % plan.width, at / plan.width)
    beside_is_one_step(plan, at, next)
    (middle, end) = (tool_width / 2, tool_width - 1)
    (across, down) = if x < depth {
      (end, middle)
    } else if x >= plan.width - depth {
      (0, middle)
    } else if y < depth {
      (middle, end)
    } else {
      (middle, 0)
    }

    prove is_round(across, down, tool_width)
    disc_in_border_is_wide(
      plan,
      depth,
      Disc { left: x - across, top: y - down, diameter: tool_width },
      across,
      down,
      at,
    )
  }
}

proof fn beside_is_one_step(plan: Plan, at: Int, next: Int) {
  require beside(plan, at).has(next)
  claim 0 <= next < plan.tones.size
  claim (next % plan.width - at % plan.width).abs() + (next / plan.width - at / plan.width).abs()
    == 1
}

proof fn disc_in_border_is_wide(
  plan: Plan,
  depth: Int,
  disc: Disc,
  across: Int,
  down: Int,
  at: Int,
) {
  require has_border(plan, depth) and wideness.is_on_block(disc, plan.width, plan.height)
  require disc.left + disc.diameter <= depth
    or disc.left >= plan.width - depth
    or disc.top + disc.diameter <= depth
    or disc.top >= plan.height - depth
  require is_round(across, down, disc.diameter)
  require at == (disc.top + down) * plan.width + disc.left + across
  claim is_wide_at(plan, disc.diameter, at)

  prove every other: Int {
    if covers(disc, plan.width, other) { plan.tones.get(other) == Tone(ink_count) }
  }
}
