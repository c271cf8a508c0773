// Reads a plan whose rows are written as digits, with spaces or line breaks between the rows.
pub fn plan_of(picture: Str) -> Plan {
  rows = picture.words().list()
  tones = rows.flat_map(row => row.bytes.map(digit => Tone(digit - '0')))
  Plan { width: rows[0].size, height: rows.size, tones }
}

test "a thumbnail takes the first pixel of each square" {
  expect plan_of("10203 00000 40501 00000").shrunk(2) == plan_of("12 45")
}
