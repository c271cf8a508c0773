// The strip along the block's four edges that's never cut, and so prints in the darkest ink.
import ./inks { ink_count }
import ./plan { Plan, Tone }
import ./sliver_rule { Joins, beside, follows_by_joins, is_join, is_piece, is_sliver }
import ./stages { Stage, guide, paper_after }
import ./wideness { Disc, covers, is_round, is_wide_at }

part proofs/border

pub const widest_border = 10

// In whole millimeters. 0 is no border.
pub type Border = Int where 0 <= it <= widest_border

pub fn read_border(digits: Str) -> Border? { Border.of(try Int.of(try digits.parse_digits(10))) }

// Whether this is one of the outer `depth` pixels on some side of a picture.
pub spec fn is_in_border(at: Int, width: Size, height: Size, depth: Int) -> Bool {
  0 <= at < width * height
    and not (depth <= at % width < width - depth and depth <= at / width < height - depth)
}

pub spec fn has_border(plan: Plan, depth: Int) -> Bool {
  every at in 0..plan.tones.size {
    if is_in_border(at, plan.width, plan.height, depth) { plan.tones[at] == ink_count }
  }
}

// Every guide leaves all of a border raised, and every stage's ink prints on all of it.
pub proof fn no_stage_cuts_border(plan: Plan, depth: Int, stage: Stage, at: Size) {
  require has_border(plan, depth) and is_in_border(at, plan.width, plan.height, depth)
  claim guide(plan, stage)[at] == :raised and paper_after(plan, stage)[at] == stage
}
