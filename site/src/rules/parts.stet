// How a block's guides are laid out on sheets that fit both A4 and Letter. Lengths are in
// millimeters, and places are on the block as the carver sees it.
import ./block { Block }
import ./inks { ink_count }

// Which way round the sheets are, and the largest whole guide and the largest part that then fit.
pub table Way | whole_width: Int | whole_height: Int | part_width: Int | part_height: Int {
  on_its_side | 210              | 155               | 250             | 170
  upright     | 155              | 210               | 170             | 250
}

const overlap = 10

pub data Part { left: Int, top: Int, right: Int, bottom: Int }

pub fn Part.width(self) -> Int { @right - @left }

pub fn Part.height(self) -> Int { @bottom - @top }

pub data Layout { way: Way, parts: List<Part> }

// Whether each guide fits whole beside its instructions, and so has no parts.
pub fn Layout.is_whole(self) -> Bool { @parts.is_empty() }

// There's a cover, and each stage has its instructions and its parts.
pub fn Layout.sheet_count(self) -> Int { 1 + ink_count * (1 + @parts.size) }

spec fn Part.has(self, x: Int, y: Int) -> Bool { @left <= x < @right and @top <= y < @bottom }

spec fn Part.fits(self, way: Way) -> Bool {
  (width, height) = (@right - @left, @bottom - @top)
  if way == :upright { width <= 170 and height <= 250 } else { width <= 250 and height <= 170 }
}

spec fn covers(parts: [Part], block: Block) -> Bool {
  every x in 0..block.width {
    every y in 0..block.height { parts.any(part => part.has(x, y)) }
  }
}

pub fn layout(block: Block) -> Layout {
  claim result.parts.is_empty()
    == (max(block.width, block.height) <= 210 and min(block.width, block.height) <= 155)
  claim if result.parts.is_empty() {
    if result.way == :upright { block.width <= 155 } else { block.height <= 155 }
  }

  // Nothing of the guide is missing, and no part runs off the block or off its sheet.
  claim result.parts.is_empty() or covers(result.parts, block)
  claim every part in result.parts {
    part.fits(result.way)
      and 0 <= part.left < part.right <= block.width
      and 0 <= part.top < part.bottom <= block.height
  }

  // The parts are in reading order, and any two overlap by 10 mm or more each way.
  claim every later, b in result.parts {
    every a in result.parts[..later] {
      (a.top < b.top or (a.top == b.top and a.left < b.left))
        and min(a.right, b.right) - max(a.left, b.left) >= 10
        and min(a.bottom, b.bottom) - max(a.top, b.top) >= 10
    }
  }

  if fits_whole(block, :on_its_side) { return Layout { way: :on_its_side, parts: [] } }
  if fits_whole(block, :upright) { return Layout { way: :upright, parts: [] } }
  (sideways, upright) = (divided(block, :on_its_side), divided(block, :upright))
  if upright.size < sideways.size {
    Layout { way: :upright, parts: upright }
  } else {
    Layout { way: :on_its_side, parts: sideways }
  }
}

fn fits_whole(block: Block, way: Way) -> Bool {
  block.width <= way.whole_width and block.height <= way.whole_height
}

// No side is so long that it needs more than two parts.
fn divided(block: Block, way: Way) -> List<Part> {
  whole = Part { left: 0, top: 0, right: block.width, bottom: block.height }
  left = Part { ..whole, right: seam(block.width) + overlap / 2 }
  right = Part { ..whole, left: seam(block.width) - overlap / 2 }
  match (block.width <= way.part_width, block.height <= way.part_height) {
    (true, true) => [whole]
    (true, false) => [upper(whole), lower(whole)]
    (false, true) => [left, right]
    (false, false) => [upper(left), upper(right), lower(left), lower(right)]
  }
}

fn seam(side: Int) -> Int { side / 2 }

fn upper(part: Part) -> Part { Part { ..part, bottom: seam(part.bottom) + overlap / 2 } }

fn lower(part: Part) -> Part { Part { ..part, top: seam(part.bottom) - overlap / 2 } }

// However else the guide is covered, with parts that are all one way round, it takes as many.
pub proof fn parts_are_fewest(block: Block, way: Way, others: [Part]) {
  require others.all(part => part.fits(way)) and covers(others, block)
  claim layout(block).parts.size <= others.size

  // Along a side that's too long for one part, no part has both corners.
  spec (right, bottom) = (block.width - 1, block.height - 1)
  prove others.any(part => part.has(0, 0)) and others.any(part => part.has(right, 0))
  prove others.any(part => part.has(0, bottom)) and others.any(part => part.has(right, bottom))
}

pub type Edge = top | bottom | left | right

// A place at which two parts are joined. It's on an edge of both, and is drawn beyond that edge.
pub data Mark { x: Int, y: Int, edge: Edge }

// There's a mark at each end of a seam, which runs down the middle of an overlap.
pub fn marks(block: Block, part: Part) -> List<Mark> {
  claim every mark in result {
    match mark.edge {
      :top => mark.y == part.top
      :bottom => mark.y == part.bottom
      :left => mark.x == part.left
      :right => mark.x == part.right
    }
  }

  (x, y) = (seam(block.width), seam(block.height))
  var found = List<Mark>()
  if part.width() < block.width {
    found.push(Mark { x, y: part.top, edge: :top })
    found.push(Mark { x, y: part.bottom, edge: :bottom })
  }

  if part.height() < block.height {
    found.push(Mark { x: part.left, y, edge: :left })
    found.push(Mark { x: part.right, y, edge: :right })
  }

  found
}

// Neighbors have two marks at the same places of the block. Those are within both parts, and far
// enough apart to set the angle between them.
pub proof fn neighbors_share_two_marks(block: Block, a: Part, b: Part) {
  require layout(block).parts.has(a) and layout(block).parts.has(b)
  require a != b and (a.top == b.top or a.left == b.left)

  spec shared = marks(block, a).filter(mark => marks(block, b).has(mark))
  claim shared.size == 2 and shared[1].x - shared[0].x + shared[1].y - shared[0].y >= 75
  claim every mark in shared {
    max(a.left, b.left) <= mark.x <= min(a.right, b.right)
      and max(a.top, b.top) <= mark.y <= min(a.bottom, b.bottom)
  }
}
