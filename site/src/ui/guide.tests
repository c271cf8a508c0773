import ../rules/plan { Tone }

// A plan of 450 by 450 pixels, of which this many have the darkest ink.
fn with_darkest(count: Int) -> Plan {
  tones = List.filled_by(450 * 450, at => Tone(if at < count { 5 } else { 4 }))
  Plan { width: 450, height: 450, tones }
}

test "an ink is never rolled over 0%, and the words change at one pixel and at half of 1%" {
  expect share_to_roll(with_darkest(0), 5) is none
  expect share_to_roll(with_darkest(each(1, 400, 1012)), 5) == "less than 1%"
  expect share_to_roll(with_darkest(each(1013, 1500)), 5) == "1%"
}
