import ./plan { plan_of }

// A thousand pixels, of which this many are bare paper and the rest have the first ink.
fn with_bare(count: Size) -> Plan { plan_of("0".repeat(count) + "1".repeat(1000 - count)) }

test "the words change at one pixel, at half of 1% and at 1%" {
  counts: List<Size> = [0, 1, 5, 6, 9, 10, 1000]
  expect counts.map(count => (to_cut(with_bare(count), 1), to_roll(with_bare(count), 1))) == [
    (:nothing, :rounded(100)),
    (:under_one_percent, :over_99_percent),
    (:under_one_percent, :over_99_percent),
    (:under_one_percent, :rounded(99)),
    (:under_one_percent, :rounded(99)),
    (:about(1), :rounded(99)),
    (:about(100), :nothing),
  ]
}

test "a later stage's cut is the difference of two rounded shares" {
  expect to_cut(plan_of("015"), 2) == :about(34) and to_cut(plan_of("015"), 3) == :nothing
}
