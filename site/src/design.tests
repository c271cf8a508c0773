const first_code = "3-1-1-2_66-80-40-45-50-60-70-55-65-50-70-30-60-0-55_rings_fine_f4d58d-eba05f-c4574a-6b3a5b-1f2440_cream"

test "the code for a design stays the same, so that old links keep working" {
  expect Design {}.code() == first_code
}

test "any design reads back from its code" (
  scene: Scene,
  block: Block,
  border: Border,
  tool: Tool,
  pots: [Rgb; 5],
  paper: Paper,
) {
  chosen = Design { scene, block, border, tool, pots: pots.list(), paper }
  expect from_code(chosen.code()) == chosen
}

test "a code that's cut short is refused" {
  for size in 0..first_code.size { expect from_code(first_code.first_bytes(size)) is none }
}

test "a code with no size is for 200 by 150, and any other size comes first" {
  expect from_code(first_code)?.block == Block { width: 200, height: 150 }
  expect from_code("200x150_{first_code}")?.code() == first_code
  expect Design { block: Block { width: 100, height: 300 } }.code() == "100x300_{first_code}"
}

test "a code for any block is refused if it's cut short" (block: Block, paper: Paper) {
  code = Design { block, paper }.code()
  for size in 0..code.size { expect from_code(code.first_bytes(size)) is none }
}

test "a code whose size is out of range or garbled is refused" {
  size = each(
    "100x321",
    "321x100",
    "74x100",
    "100x74",
    "100x",
    "x300",
    "100",
    "",
    "100x300x75",
    "100.5x300",
    "-100x300",
    "100x{"9".repeat(30)}",
    "100x300_100x300",
  )

  expect from_code("{size}_{first_code}") is none
}

test "a border comes after any size, and a code that gives none has none" {
  expect from_code(first_code)?.border == 0 and from_code("100x300_{first_code}")?.border == 0
  expect Design { border: 4 }.code() == "border4_{first_code}"
  expect Design { block: Block { width: 100, height: 300 }, border: 10 }.code()
    == "100x300_border10_{first_code}"
}

test "a code with a border is refused if it's cut short" (block: Block, border: Border) {
  for code in [Design { border }.code(), Design { block, border }.code()] {
    for size in 0..code.size { expect from_code(code.first_bytes(size)) is none }
  }
}

test "a code whose border is out of range, garbled or out of place is refused" {
  edge = each(
    "border11",
    "border-1",
    "border2.5",
    "border",
    "4",
    "border{"9".repeat(30)}",
    "border4_border4",
    "border4_100x300",
  )

  expect from_code("{each("", "100x300_")}{edge}_{first_code}") is none
}

test "a code with a part that's out of range, missing or extra is refused" {
  expect from_code(
    first_code.replace("_66-", each("_101-", "_-66-", "_", "_66-66-", "_{"9".repeat(30)}-"))
  ) is none
  expect from_code(first_code.replace("3-1-1", "1000000-1-1")) is none
  expect from_code(first_code.replace("f4d58d", "1f4d58d")) is none
}

test "an ink may be typed in capitals" {
  expect from_code(first_code.replace("f4d58d", "F4D58D")) == Design {}
}

test "a code whose ink has lost a digit is refused" {
  expect from_code(first_code.replace("f4d58d", "f4d58")) is none
}

test "one slip in typing the inks is refused, or else gives just the inks that were typed" (
  pots: [Rgb; 5],
) {
  [seeds, settings, cut, tool, inks, paper] =
    Design { pots: pots.list() }.code().split('_').list() else panic("a code has six parts")
  for at in 0..inks.size {
    for slip in ["", "0", "A", "-", "+", " "] {
      for typed in [inks[..at] + slip + inks[at..], inks[..at] + slip + inks[at + 1..]] {
        code = "{seeds}_{settings}_{cut}_{tool}_{typed}_{paper}"
        expect from_code(code) is not some(found) or found.code() == code.lower_ascii()
      }
    }
  }
}
