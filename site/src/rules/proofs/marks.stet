// The marks on the wide pixels stay right after a join.
part of slivers

// A disc that fitted before a change still fits, since none of its pixels was thin.
proof fn thin_changes_keep_wide(before: Plan, after: Plan, tool_width: Int) {
  require after.width == before.width and after.height == before.height
  require every at in 0..before.tones.size {
    if is_wide_at(before, tool_width, at) { after.tones.get(at) == before.tones[at] }
  }

  claim keeps_wide(before, after, tool_width)
}

// So after a change within `area`, only the discs that overlap it have to be tried again.
proof fn newly_wide_is_nearby(before: Plan, after: Plan, tool_width: Int, area: Area) {
  require after.width == before.width and after.height == before.height
  require every at in 0..before.tones.size {
    after.tones.get(at) == before.tones[at] or is_inside(at, before.width, area)
  }

  claim every disc: Disc {
    every at in 0..after.tones.size {
      if disc.diameter == tool_width
          and covers(disc, after.width, at)
          and lies_on_tone(disc, after, after.tones[at])
          and not footprint.overlaps(disc, area) {
        is_wide_at(before, tool_width, at)
      }
    }
  } by {
    prove every other in 0..before.tones.size {
      if covers(disc, before.width, other) { after.tones[other] == before.tones[other] }
    }
  }
}

spec fn is_inside(at: Int, plan_width: Size, area: Area) -> Bool {
  plan_width > 0
    and area.left <= at % plan_width < area.right
    and area.top <= at / plan_width < area.bottom
}
