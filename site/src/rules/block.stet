// The block that she carves.

pub const shortest_side = 75
pub const longest_side = 320

// In whole millimeters.
pub type Side = Int where shortest_side <= it <= longest_side

pub data Block { width: Side, height: Side }

// This was once the only block, so it's the block of any design that doesn't give one.
pub const first_block = Block { width: 200, height: 150 }

pub fn Block.label(self) -> Text { "{@width} × {@height} mm" }

pub fn read_side(digits: Str) -> Side? { Side.of(try Int.of(try digits.parse_digits(10))) }

pub fn Block.turned(self) -> Block { Block { width: @height, height: @width } }

pub table CommonSize | nickname: Str | block: Block {
  postcard           | ""            | Block { width: 150, height: 100 }
  first              | ""            | first_block
  a5                 | "A5"          | Block { width: 210, height: 148 }
  a4                 | "A4"          | Block { width: 297, height: 210 }
  six_by_four        | "6 × 4 in"    | Block { width: 152, height: 102 }
  ten_by_eight       | "10 × 8 in"   | Block { width: 254, height: 203 }
}

pub fn CommonSize.label(self) -> Text {
  if @nickname.is_empty() { @block.label() } else { "{@nickname} ({@block.label()})" }
}
