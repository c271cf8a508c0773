import ./plan { plan_of }

// Gives a plan of the same shape, with 1 for each wide pixel and 0 for each thin one.
fn wide_parts(picture: Str, diameter: Int) -> Plan {
  drawn = plan_of(picture)
  var is_wide = List.filled(drawn.tones.size, false)
  whole = Area { left: 0, top: 0, right: drawn.width, bottom: drawn.height }
  Footprint(diameter, drawn.width).mark_wide(drawn, whole, edit is_wide)
  Plan { ..drawn, tones: is_wide.map(wide => if wide { 1 } else { 0 }) }
}

test "a stripe of just the tool's width is wide, and one that's a pixel narrower is thin" {
  expect wide_parts("22233444 22233444 22233444", 3) == plan_of("11100111 11100111 11100111")
}

test "the tool's tip is round, so it doesn't reach into a square's corners" {
  expect wide_parts("3333 3333 3333 3333", 4) == plan_of("0110 1111 1111 0110")
}

test "nothing is wide on a block that's narrower than the tool" {
  expect wide_parts("3333 3333", 3) == plan_of("0000 0000")
}
