// The near bank of the lake, and where the trees stand on it.
import random
import ./curves { anywhere, ease, mix, ramp, wander }
import ./frame { Frame }
import ./gouge { Gouge }
import ./scene { Woods, share }
import ./sketch { Paint, Sketch }
import ./sky { Sun }
import ./trees { Tree }

pub fn paint(edit picture: Sketch, woods: Woods, light: Sun, gouge: Gouge) {
  paint_bank(edit picture, woods, gouge)
  planted = List.filled_by(woods.tree_count(), index => plant(woods, picture.frame, index, light))
  for tree in planted.sorted_by(tree => tree.height.to_int_clamped()) {
    trees.paint(edit picture, tree, gouge)
  }
}

// The bank frames the view. It rises to a high side and a low side, and this is how far `x` is
// from the high one, from 0 to 1. It's its own inverse.
fn from_high_side(woods: Woods, across: F64) -> F64 {
  if woods.seed % 2 == 0 { across } else { 1.0 - across }
}

fn ground(woods: Woods, frame: Frame, x: F64) -> F64 {
  across = from_high_side(woods, x / frame.width)
  slopes = ease(0.6, -0.08, across) + 0.55 * ease(0.62, 1.08, across)
  rise = mix(0.0, 42.0, share(woods.bank)) * slopes * frame.stature()
  frame.height - 3.0 - rise - 4.0 * wander(woods.seed, x / 17.0)
}

fn paint_bank(edit picture: Sketch, woods: Woods, gouge: Gouge) {
  frame = picture.frame
  for column in picture.columns() {
    (x, top) = (column.x, ground(woods, frame, column.x))
    tuft = ramp(0.45, 1.0, wander(woods.seed + 1, x / 9.0))
    blade = 1.0 - (2.0 * (x / (1.2 * gouge.pitch())).floor_mod(1.0) - 1.0).abs()
    lean = wander(woods.seed + 2, x / 30.0) - 0.5
    picture.paint(column, top - 9.0 * tuft * blade, frame.height, y => {
      depth = y - top
      light = ease(1.0, 4.0, depth) * ease(30.0, 5.0, depth)
      grain = gouge.grain(woods.seed, y, x + lean * depth, length: 1.3)
      Paint { shade: 5.0 - 0.42 * light, grain }
    })
  }
}

// Each tree has its own stream of chance, so adding one leaves the others where they were.
fn plant(woods: Woods, frame: Frame, index: Int, light: Sun) -> Tree {
  var rng = random.stream(woods.seed, index)

  // Two trees in three stand on the high side. Steps of the golden ratio keep them from bunching.
  is_on_low_side = index % 3 == 2
  turn = if is_on_low_side { index / 3 } else { index - index / 3 }
  inward = (0.22 + F64(turn) * 0.382).floor_mod(1.0) + anywhere(edit rng, -0.06, 0.06)
  across = if is_on_low_side { 0.99 - 0.2 * inward } else { 0.02 + 0.36 * inward }
  x = from_high_side(woods, across) * frame.width
  stature = mix(1.0, 0.36, inward) * (if is_on_low_side { 0.7 } else { 1.0 }) * frame.stature()
  Tree {
    seed: woods.seed + 3 * index,
    x,
    foot: ground(woods, frame, x) + 1.0,
    height: mix(40.0, 120.0, share(woods.size)) * stature * anywhere(edit rng, 0.85, 1.15),
    sunward: if light.x >= x { 1.0 } else { -1.0 },
    is_broadleaf: rng.chance(share(woods.broadleaf)),
  }
}
