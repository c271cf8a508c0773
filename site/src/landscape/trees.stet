// The shapes of single trees.
import ./curves { dome, mix, ramp, scatter }
import ./gouge { Gouge }
import ./sketch { Paint, Sketch }

// `x` and `foot` are where the trunk meets the ground. `sunward` is 1 if the sun is to the right,
// and -1 if it's to the left.
pub data Tree { seed: Int, x: F64, foot: F64, height: F64, sunward: F64, is_broadleaf: Bool }

const darkest = Paint { shade: 5.0 }

pub fn paint(edit picture: Sketch, tree: Tree, gouge: Gouge) {
  paint_trunk(edit picture, tree, gouge)
  if tree.is_broadleaf {
    for index, clump in clumps { paint_clump(edit picture, tree, index, clump, gouge) }
  } else {
    tiers = (2.5 + tree.height / (10.0 + gouge.span(4.0))).to_int_clamped()
    for tier in reverse 0..tiers { paint_boughs(edit picture, tree, tier, tiers, gouge) }
  }
}

// A trunk is always wider than the tool, or it would be lost as a sliver and the crown would float.
fn paint_trunk(edit picture: Sketch, tree: Tree, gouge: Gouge) {
  half_width = gouge.span(0.5, and_mm: 0.2) + 0.012 * tree.height
  for column in picture.columns(tree.x - 2.0 * half_width, tree.x + 2.0 * half_width) {
    flare = ramp(2.0 * half_width, half_width, (column.x - tree.x).abs()).powi(4)
    picture.paint(column, tree.foot - 0.6 * tree.height * flare, tree.foot + 4.0, _ => darkest)
  }
}

// One tier of a pine, whose boughs sweep out from the trunk. Tier 0 is the tip.
fn paint_boughs(edit picture: Sketch, tree: Tree, tier: Int, tiers: Int, gouge: Gouge) {
  spacing = 0.84 * tree.height / (F64(tiers) + 0.6)
  apex = tree.foot - tree.height + spacing * F64(tier)
  spread = (0.17 * tree.height + 3.5) * (F64(tier + 1) / F64(tiers)).pow(0.7)
  for side in [-1.0, 1.0] {
    chance = scatter(tree.seed + side.to_int_clamped(), tier)
    tip = tree.x + side * spread * mix(0.8, 1.15, chance)
    for column in picture.columns(min(tree.x, tip), max(tree.x, tip)) {
      out = ramp(tree.x, tip, column.x)
      top = apex + spacing * mix(1.3, 1.55, chance) * (1.0 - (1.0 - out).pow(1.7))
      fringe = ((column.x - tree.x).abs() / (1.3 * gouge.pitch())).floor_mod(1.0)
      bottom = apex + spacing * (1.55 + 0.25 * fringe)
      glint = (if side == tree.sunward { 0.4 } else { 0.24 }) * spacing * dome(2.0 * out - 1.1)
      picture.paint(column, top, bottom, y => {
        is_lit = tier > 0 and 0.0 < y - top - 1.3 * rim(gouge) < glint and y < bottom - rim(gouge)
        if is_lit { Paint { shade: 4.0 } } else { darkest }
      })
    }
  }
}

// Highlights keep this far inside a tree's edge, so that it stands out against any hill.
fn rim(gouge: Gouge) -> F64 { gouge.span(1.2, and_mm: 0.4) }

// A broadleaf's crown is clumps of leaves. These are measured in heights of the tree.
type Clump { right: F64, up: F64, radius: F64 }

const clumps = [
  Clump { right: 0.0, up: 0.84, radius: 0.16 },
  Clump { right: -0.13, up: 0.71, radius: 0.15 },
  Clump { right: 0.13, up: 0.69, radius: 0.16 },
  Clump { right: 0.0, up: 0.56, radius: 0.16 },
  Clump { right: -0.21, up: 0.52, radius: 0.13 },
  Clump { right: 0.21, up: 0.49, radius: 0.13 },
  Clump { right: -0.08, up: 0.41, radius: 0.12 },
  Clump { right: 0.09, up: 0.38, radius: 0.1 },
]

fn paint_clump(edit picture: Sketch, tree: Tree, index: Int, clump: Clump, gouge: Gouge) {
  x = tree.x + tree.height * (clump.right + 0.07 * (scatter(tree.seed, index) - 0.5))
  middle = tree.foot - tree.height * clump.up
  radius = tree.height * clump.radius * mix(0.85, 1.1, scatter(tree.seed + 1, index))
  for column in picture.columns(x - radius, x + radius) {
    right = column.x - x
    leaves = 0.12 * radius * (right * 7.0 / radius + F64(index)).sin().abs()
    bulge = radius * dome(right / radius) + leaves
    picture.paint(column, middle - bulge, middle + 0.7 * bulge, y => {
      (up, sunward) = (middle - y, right * tree.sunward)
      if right.hypot(if up > 0.0 { up } else { up / 0.7 }) > radius - rim(gouge) { return darkest }
      Paint {
        shade: 5.0 - 0.8 * ramp(-0.4, 0.9, (0.8 * up + 0.6 * sunward) / radius),
        grain: gouge.grain(
          tree.seed + index,
          0.8 * up + 0.6 * sunward,
          0.8 * sunward - 0.6 * up,
          length: 0.9,
        ),
      }
    })
  }
}
