import ../rules/block { first_block }
import ../rules/plan { Plan }
import ../rules/slivers
import ./sketch { Paint, Sketch }

// A block of one even shade, as it's carved with a 1.5 mm gouge at two pixels to the millimeter.
fn carved_wash(shade: F64) -> Plan {
  gouge = Gouge { width: 1.5, scale: 1.0 }
  var picture = Sketch(first_block, 2)
  for column in picture.columns() {
    picture.paint(column, 0.0, picture.frame.height, y => Paint {
      shade,
      grain: gouge.grain(1, column.x, y),
    })
  }

  slivers.without_slivers(picture.sorted_into_tones(), 3)
}

test "a shade that's exactly one tone gets no marks" {
  tone = each(0..6)
  expect carved_wash(F64(tone)).tones.all(carved => carved == tone)
}

test "a shade between two tones is marks of those two, in about the right shares" {
  darker_share = each(0.3, 0.5, 0.7)
  tones = carved_wash(2.0 + darker_share).tones
  expect tones.all(tone => tone == 2 or tone == 3)
  expect (F64(tones.count(tone => tone == 3)) / F64(tones.size) - darker_share).abs() < 0.15
}

test "the marks are strokes that run along the direction of cutting" {
  wash = carved_wash(2.5)
  var edges_along = 0, edges_across = 0
  for at in wash.width..wash.tones.size {
    if wash.tones[at] != wash.tones[at - 1] { edges_along += 1 }
    if wash.tones[at] != wash.tones[at - wash.width] { edges_across += 1 }
  }

  expect edges_across > 4 * edges_along > 0
}
