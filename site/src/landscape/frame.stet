// The room that a landscape has on a block.
//
// Shapes are drawn in units that are the same across and down, so that none is stretched. On the
// first block a unit is a millimeter, and every multiple here is exactly 1.
import ../rules/block { Block, first_block }

// `width` and `height` are in units, and `scale` is the millimeters in one. `wideness` and
// `tallness` are the width and the height as multiples of the first block's.
pub data Frame { width: F64, height: F64, scale: F64, wideness: F64, tallness: F64 }

// A wide block takes in more of the shore, and a narrow one more of the sky and the lake. Either
// way, shapes shrink less than its short side does, or they would be lost on it.
pub fn Frame.new(block: Block) -> Frame {
  across = F64(block.width) / F64(first_block.width)
  down = F64(block.height) / F64(first_block.height)
  scale = if across >= down {
    down * (across / down).pow(0.22)
  } else {
    across * (down / across).pow(0.38)
  }

  Frame {
    width: F64(block.width) / scale,
    height: F64(block.height) / scale,
    scale,
    wideness: across / scale,
    tallness: down / scale,
  }
}

// How much taller hills, trees and banks stand than on the first block. They take only some of a
// tall frame's room, since it's narrow too.
pub fn Frame.stature(self) -> F64 { min(@tallness, @tallness.sqrt()) }

// How much farther apart peaks are, and how much farther rays have to go, than on the first block.
pub fn Frame.spread(self) -> F64 { max(@wideness, @stature()).sqrt() }
