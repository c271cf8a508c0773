import ./plan { plan_of }

table symbol(shown: Surface) -> Text {
  :raised      => "#"
  :cut_now     => "x"
  :cut_earlier => "."
}

fn drawn_guide(stage: Stage) -> Text {
  symbols = guide(plan_of("012345 555510"), stage).map(shown => symbol(shown))
  symbols[..6].join("") + " " + symbols[6..].join("")
}

test drawn_guide {
  1 => "#####x x#####"
  2 => "####x. .x####"
  3 => "###x.. ..####"
  4 => "##x... ..####"
  5 => "#x.... ..####"
}

test "part way through, all that will be darker has the latest ink" {
  expect paper_after(plan_of("012345"), 3) == plan_of("012333").tones
}

test "the share that's raised is rounded to the nearest percent" {
  expect [0, 1, 2, 3, 4, 5].map(stage => raised_percent(plan_of("011355"), stage))
    == [100, 83, 50, 50, 33, 33]
  expect raised_percent(plan_of("055"), 1) == 67
}
