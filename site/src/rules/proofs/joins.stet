// Builds up the list of joins that leads from one plan to another.
part of sliver_rule

pub proof fn no_joins_yet(plan: Plan, tool_width: Int) {
  claim follows_by_joins(plan, plan, tool_width)

  prove Joins { plans: [plan] }.lead(plan, plan, tool_width)
}

pub proof fn one_join(
  before: Plan,
  after: Plan,
  tool_width: Int,
  pixels: List<Int>,
  own: Tone,
  tone: Tone,
) {
  require is_sliver(before, tool_width, pixels, own) and has_longest_boundary(before, pixels, tone)
  require is_repainted(before, after, pixels, tone)
  claim follows_by_joins(before, after, tool_width)

  prove is_join(before, after, tool_width)
  prove Joins { plans: [before, after] }.lead(before, after, tool_width)
}

pub proof fn joins_add_up(first: Plan, middle: Plan, last: Plan, tool_width: Int) {
  about follows_by_joins(first, middle, tool_width), follows_by_joins(middle, last, tool_width)
  claim if follows_by_joins(first, middle, tool_width)
      and follows_by_joins(middle, last, tool_width) {
    follows_by_joins(first, last, tool_width)
  }

  prove every earlier: Joins {
    every later: Joins {
      if earlier.lead(first, middle, tool_width) and later.lead(middle, last, tool_width) {
        follows_by_joins(first, last, tool_width)
      }
    }
  } by {
    prove Joins { plans: earlier.plans + later.plans[1..] }.lead(first, last, tool_width)
  }
}
