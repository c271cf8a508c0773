// Removes the parts of a plan that are too thin to carve.
//
// A pixel is thin if the tool's tip can't cover it without straying onto another tone, and a piece
// is a connected patch of thin pixels of one tone. Every sharp corner is such a piece, since the
// tip is round. A corner's longest boundary is with the wide shape that it belongs to, so it stays.
// Any other piece is a sliver, and joins the tone with which it shares the longest boundary.
import ./footprint { Area, Footprint }
import ./plan { Plan, Tone, tone_count }
import ./sliver_rule {
  beside, boundary, follows_by_joins, has_no_sliver, is_connected, is_piece, is_repainted,
  is_sliver, is_thin,
}
import ./wideness { Disc, covers, is_wide_at, keeps_wide, lies_on_tone, marks_wide }

part proofs/ending
part proofs/marks
part proofs/pieces

// `outline` has the tone that lies beyond each unit of the piece's edge.
type Piece { pixels: List<Int>, outline: List<Tone> }

// A join replaces the piece's longest boundary with a shorter one, so the total length of the
// plan's boundaries falls each time, and this loop has to end.
pub fn without_slivers(take plan: Plan, tool_width: Int) -> Plan {
  require tool_width >= 1
  claim terminates
  claim result.width == old plan.width and result.height == old plan.height
  claim has_no_sliver(result, tool_width)

  // All that happens is that slivers, one at a time, join the tone of their longest boundary.
  claim follows_by_joins(old plan, result, tool_width)

  // Nothing that's as wide as the tool is changed.
  claim keeps_wide(old plan, result, tool_width)

  tip = Footprint(tool_width, plan.width)
  var is_wide = List.filled(plan.tones.size, false)
  tip.mark_wide(
    plan,
    Area { left: 0, top: 0, right: plan.width, bottom: plan.height },
    edit is_wide,
  )
  proof sliver_rule.no_joins_yet(plan, tool_width)
  while join_each_sliver(edit plan, tip, edit is_wide) {
    decreases total_boundary(plan)
  }

  plan
}

// Makes one pass in reading order, and returns whether it found any sliver.
fn join_each_sliver(edit plan: Plan, tip: Footprint, edit is_wide: [Bool]) -> Bool {
  proved require tip.plan_width == plan.width and marks_wide(is_wide, plan, tip.diameter)
  claim marks_wide(is_wide, plan, tip.diameter) and keeps_wide(old plan, plan, tip.diameter)
  claim follows_by_joins(old plan, plan, tip.diameter)
  claim if result {
    total_boundary(plan) < total_boundary(old plan)
  } else {
    has_no_sliver(plan, tip.diameter)
  }

  var has_joined = false
  var found_from = List.filled(plan.tones.size, i32(-1))
  proof sliver_rule.no_joins_yet(plan, tip.diameter)
  for start in 0..plan.tones.size {
    invariant total_boundary(plan) + (if has_joined { 1 } else { 0 }) <= total_boundary(old plan)
    invariant found_from.size == plan.tones.size
      and every at in 0..found_from.size { found_from[at] < start }
    invariant has_joined or every at in 0..start { is_wide[at] or found_from[at] >= 0 }
    invariant has_joined or every at in 0..found_from.size {
      if found_from[at] >= 0 { is_in_no_sliver(plan, tip.diameter, at) }
    }

    if is_wide[start] or found_from[start] >= 0 { continue }
    piece = piece_at(plan, proof_only(tip.diameter), is_wide, start, edit found_from)
    tone = longest_boundary(piece.outline, plan.tones[start])
    if tone == plan.tones[start] {
      prove every at in piece.pixels { is_in_no_sliver(plan, tip.diameter, at) } by {
        corner_is_no_sliver(plan, tip.diameter, piece.pixels, tone, at)
      }

      continue
    }

    spec before = plan
    join(edit plan, piece.pixels, tone, tip, edit is_wide)
    proof sliver_rule.one_join(before, plan, tip.diameter, piece.pixels, before.tones[start], tone)
    proof join_shortens_boundaries(
      before,
      plan,
      tip.diameter,
      piece.pixels,
      before.tones[start],
      tone,
    )
    has_joined = true
  }

  prove if not has_joined { has_no_sliver(plan, tip.diameter) } by {
    no_sliver_is_left(plan, tip.diameter)
  }

  has_joined
}

// Gives these thin pixels a new tone, and keeps the marks on the wide pixels up to date.
fn join(edit plan: Plan, pixels: [Int], tone: Tone, tip: Footprint, edit is_wide: [Bool]) {
  proved require tip.plan_width == plan.width and marks_wide(is_wide, plan, tip.diameter)
  proved require every at in pixels { is_wide.get(at) == false }
  claim is_repainted(old plan, plan, pixels, tone)
  claim marks_wide(is_wide, plan, tip.diameter) and keeps_wide(old plan, plan, tip.diameter)

  for at in pixels { plan.tones[at] = tone }
  prove every at in 0..plan.tones.size {
    plan.tones[at] == if pixels.has(at) { tone } else { (old plan).tones[at] }
  }

  // The join may have widened a neighbor, which mustn't then be taken for a sliver.
  changed = bounds(pixels, plan.width)
  proof thin_changes_keep_wide(old plan, plan, tip.diameter)
  proof newly_wide_is_nearby(old plan, plan, tip.diameter, changed)
  tip.mark_wide(plan, changed, edit is_wide)
}

// Finds the piece that holds the thin pixel `start`, and notes `start` for each of its pixels.
fn piece_at(
  plan: Plan,
  tool_width: ProofOnly<Int>,
  is_wide: [Bool],
  start: Int,
  edit found_from: [i32],
) -> Piece {
  proved require marks_wide(is_wide, plan, tool_width) and is_wide.get(start) == false
  proved require found_from.size == plan.tones.size
    and every at in 0..found_from.size { found_from[at] != start }

  spec own = plan.tones[start]
  claim result.pixels.has(start) and is_piece(plan, tool_width, result.pixels, own)
  claim every at in result.pixels { is_wide.get(at) == false }
  claim every tone: Tone {
    result.outline.count(beyond => beyond == tone) == boundary(plan, result.pixels, tone)
  } by {
    boundary_is_outline(plan, tool_width, result.pixels, own, tone)
  }

  claim is_noted(result.pixels, start, old found_from, found_from)

  var piece = Piece { pixels: [start], outline: [] }, done = 0
  found_from[start] = i32(start)
  while piece.pixels.get(done) is some(at) {
    invariant 0 <= done <= piece.pixels.size
    invariant is_noted(piece.pixels, start, old found_from, found_from)
    invariant piece.pixels.has(start) and is_connected(plan, piece.pixels)
    invariant every pixel in piece.pixels { is_thin(plan, tool_width, pixel, own) }
    invariant every pixel in piece.pixels[..done] {
      every next in beside(plan, pixel) {
        if is_thin(plan, tool_width, next, own) { piece.pixels.has(next) }
      }
    }

    invariant every tone: Tone {
      piece.outline.count(beyond => beyond == tone)
        == outline_count(plan, tool_width, piece.pixels[..done], own, tone)
    }

    decreases plan.tones.size - done

    proof piece_fits_plan(plan, tool_width, piece.pixels, own)
    spec earlier = piece
    done += 1
    for index, side in Side.all {
      invariant earlier.pixels.is_prefix_of(piece.pixels)
      invariant is_noted(piece.pixels, start, old found_from, found_from)
      invariant is_connected(plan, piece.pixels)
      invariant every pixel in piece.pixels { is_thin(plan, tool_width, pixel, own) }
      invariant every next in neighbors(plan, at, index) {
        if is_thin(plan, tool_width, next, own) { piece.pixels.has(next) }
      }

      invariant every tone: Tone {
        piece.outline.count(beyond => beyond == tone)
          == earlier.outline.count(beyond => beyond == tone)
            + outside_count(plan, tool_width, neighbors(plan, at, index), own, tone)
      }

      proof next_side(plan, at, index)
      next = neighbor(plan, at, side) else continue
      if is_wide[next] or plan.tones[next] != plan.tones[start] {
        piece.outline.push(plan.tones[next])
      } else if found_from[next] != start {
        proof stays_connected(plan, piece.pixels, done - 1, next)
        found_from[next] = i32(start)
        piece.pixels.push(next)
      }
    }

    proof neighbors_are_beside(plan, at)
    prove piece.pixels[..done] == earlier.pixels[..done - 1] + [at]
    prove every pixel in earlier.pixels { piece.pixels.has(pixel) }
  }

  prove is_piece(plan, tool_width, piece.pixels, own)
  piece
}

// The tone that has the most of an outline. In a tie a piece keeps its own tone, or else takes the
// darkest, since what's left standing can still be cut later.
fn longest_boundary(outline: [Tone], own: Tone) -> Tone {
  spec longest = outline.count(beyond => beyond == result)
  claim every tone: Tone { outline.count(beyond => beyond == tone) <= longest }
  claim result == own or longest > outline.count(beyond => beyond == own)
  claim every darker: Tone {
    if result != own and darker > result { outline.count(beyond => beyond == darker) < longest }
  }

  // A piece never takes a tone that it doesn't touch.
  claim result == own or outline.has(result)

  var lengths = [0; tone_count], best = own
  for beyond in outline { lengths[beyond] += 1 }

  // Without this step, the proof takes a long search.
  prove every tone: Tone { lengths[tone] == outline.count(beyond => beyond == tone) }
  for tone in reverse 0..tone_count {
    if lengths[tone] > lengths[best] { best = Tone(tone) }
  }

  best
}

type Side = left | right | above | below

fn neighbor(plan: Plan, at: Int, side: Side) -> Int? {
  match side {
    :left if at % plan.width > 0 => at - 1
    :right if at % plan.width < plan.width - 1 => at + 1
    :above if at >= plan.width => at - plan.width
    :below if at + plan.width < plan.tones.size => at + plan.width
    else => none
  }
}

fn bounds(pixels: [Int], plan_width: Size) -> Area {
  claim every at in pixels { is_inside(at, plan_width, result) }

  var area = Area { left: plan_width, top: Int.max_value(), right: 0, bottom: 0 }
  for at in pixels {
    (x, y) = (at % plan_width, at / plan_width)
    area = Area {
      left: min(area.left, x),
      top: min(area.top, y),
      right: max(area.right, x + 1),
      bottom: max(area.bottom, y + 1),
    }
  }

  area
}
