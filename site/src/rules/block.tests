// The smallest, the narrowest, the flattest and the largest.
pub const extreme_blocks = [
  Block { width: 75, height: 75 },
  Block { width: 75, height: 320 },
  Block { width: 320, height: 75 },
  Block { width: 320, height: 320 },
]
