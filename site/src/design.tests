const first_code = "3-1-1-2_66-80-40-45-50-60-70-55-65-50-70-30-60-0-55_rings_fine_f4d58d-eba05f-c4574a-6b3a5b-1f2440_cream"

test "the code for a design stays the same, so that old links keep working" {
  expect Design {}.code() == first_code
}

test "any design reads back from its code" (
  scene: Scene,
  tool: Tool,
  pots: [Rgb; 5],
  paper: Paper,
) {
  chosen = Design { scene, tool, pots: pots.list(), paper }
  expect from_code(chosen.code()) == chosen
}

test "a code that's cut short is refused" {
  for size in 0..first_code.size { expect from_code(first_code.first_bytes(size)) is none }
}

test "a code with a part that's out of range, missing or extra is refused" {
  expect from_code(
    first_code.replace("_66-", each("_101-", "_-66-", "_", "_66-66-", "_{"9".repeat(30)}-"))
  ) is none
  expect from_code(first_code.replace("3-1-1", "1000000-1-1")) is none
  expect from_code(first_code.replace("f4d58d", "1f4d58d")) is none
}

test "an ink may be typed in capitals" {
  expect from_code(first_code.replace("f4d58d", "F4D58D")) == Design {}
}

test "a code whose ink has lost a digit is refused" {
  expect from_code(first_code.replace("f4d58d", "f4d58")) is none
}

test "one slip in typing the inks is refused, or else gives just the inks that were typed" (
  pots: [Rgb; 5],
) {
  [seeds, settings, cut, tool, inks, paper] =
    Design { pots: pots.list() }.code().split('_').list() else panic("a code has six parts")
  for at in 0..inks.size {
    for slip in ["", "0", "A", "-", "+", " "] {
      for typed in [inks[..at] + slip + inks[at..], inks[..at] + slip + inks[at + 1..]] {
        code = "{seeds}_{settings}_{cut}_{tool}_{typed}_{paper}"
        expect from_code(code) is not some(found) or found.code() == code.lower_ascii()
      }
    }
  }
}
