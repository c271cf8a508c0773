// The block that she carves.

pub const shortest_side = 75
pub const longest_side = 320

// In whole millimeters.
pub type Side = Int where shortest_side <= it <= longest_side

pub data Block { width: Side, height: Side }

// This was once the only block, so it's the block of any design that doesn't give one.
pub const first_block = Block { width: 200, height: 150 }

pub fn Block.label(self) -> Text { "{@width} × {@height} mm" }

pub fn read_side(digits: Str) -> Side? { Side.of(try Int.of(try digits.parse_digits(10))) }
