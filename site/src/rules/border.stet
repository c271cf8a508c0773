// The strip along the block's four edges that's never cut, and so prints in the darkest ink.

pub const widest_border = 10

// In whole millimeters. 0 is no border.
pub type Border = Int where 0 <= it <= widest_border

pub fn read_border(digits: Str) -> Border? { Border.of(try Int.of(try digits.parse_digits(10))) }
