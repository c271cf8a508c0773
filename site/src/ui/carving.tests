import test_tabs { BrowserTab, css }
import ../landscape/landscape
import ../landscape/scene { Scene }
import ../rules/block { first_block }
import ../visits { color_at, let_it_grow, link_a, open_studio, show_stage }

with test_tabs

const tone_colors: List<Text> = ["faf3e0", "f4d58d", "eba05f", "c4574a", "6b3a5b", "1f2440"]

table meaning(color: Str) -> Text {
  "c42b1c" or "e8664f" => "cut "
  "c9c2b4"             => "raised "
  "ffffff"             => "gone "
  else                 => "? "
}

// A point of each tone in the first landscape: the sun, its glow, the sky, two hills and a pine.
const landmarks = [
  (126.0, 26.0), (108.0, 30.0), (60.0, 12.0), (112.0, 71.0), (124.0, 93.5), (16.4, 125.0),
]

test "each guide cuts the tone before it, mirrored, and the paper gains that stage's ink" {
  set_time_limit(120s)
  tab = open_studio()
  expect landmarks.map(((x, y)) => color_at(tab, x, y)) == tone_colors
  tab.click("Carve")
  expect tab.is_disabled("Previous stage")
  for stage in 1..=5 {
    if stage > 1 { tab.click("Next stage") }
    expect landmarks.map(((x, y)) => meaning(color_at(tab, 200.0 - x, y))).join("")
      == "gone ".repeat(stage - 1) + "cut " + "raised ".repeat(6 - stage)
    for canvas in [".proof canvas", ".strip [aria-pressed=true] canvas"] {
      expect landmarks.map(((x, y)) => color_at(tab, x, y, canvas: canvas))
        == tone_colors[..stage] + [tone_colors[stage]].repeat(6 - stage)
    }
  }

  expect tab.is_disabled("Next stage")
}

test "a stage's instructions name the right inks, and its shares match a count of the pixels" {
  set_time_limit(120s)
  tones = landscape.grow(Scene {}, first_block, 0, :medium, :finished).plan.tones
  before = (F64(tones.count(tone => tone >= 2)) / 10_800.0).round()
  after = (F64(tones.count(tone => tone >= 3)) / 10_800.0).round()

  tab = open_studio()
  tab.click("1.5 mm")
  tab.click("Stage 3: Madder")
  let_it_grow()
  expect tab.texts(css(".instructions li"))[..2] == [
    "Cut away all that's striped, about {before - after}% of the block. Those places will stay Apricot.",
    "Roll Madder over the {after}% that's still raised.",
  ]
}

test "the first stage says to print spares, the last that it's finished, and the rest to wait" {
  set_time_limit(120s)
  first =
    "Print every sheet that you'll want, and some spares. After the next cut, you can't make more."
  middle = "Print on every sheet, lined up just as before, and let them dry. Only then cut again."
  last = "Print on every sheet, lined up just as before. Your edition is finished."
  tab = open_studio()
  tab.click("Carve")
  for index, instruction in [first, middle, middle, middle, last] {
    if index > 0 { tab.click("Next stage") }
    expect tab.texts(css(".instructions li"))[2] == instruction
  }
}

// What a stage says to cut and to roll, which its sheet has to say too.
fn cut_and_roll(tab: BrowserTab, stage: Int) -> List<Text> {
  show_stage(tab, stage)
  on_screen = tab.texts(css(".instructions li"))
  tab.click("Print all five guides")
  expect tab.texts(css("[data-stage='{stage}'] .instructions li")) == on_screen
  tab.click("Close")
  on_screen[..2]
}

test "a stage with four small cuts says less than 1%, and to roll more than 99%" {
  set_time_limit(120s)
  tab = open_studio("/?print={link_a}")
  expect cut_and_roll(tab, 1) == [
    "Cut away all that's striped, less than 1% of the block. Those places will stay bare paper.",
    "Roll Naples yellow over the more than 99% that's still raised.",
  ]

  expect cut_and_roll(tab, 2)[0].contains("striped, about 53% of the block.")
}

test "a stage with nothing to cut says so, and a third of 1% isn't called about 1%" {
  set_time_limit(120s)
  tab = open_studio(
    "/?print=689837-881912-422132-931842_100-0-0-0-0-100-100-0-0-100-0-100-0-0-0_wind_widest_f4d58d-eba05f-c4574a-6b3a5b-1f2440_cream"
  )
  expect cut_and_roll(tab, 1) == [
    "There's nothing to cut at this stage.",
    "Roll Naples yellow over the 100% that's still raised.",
  ]

  expect cut_and_roll(tab, 5)[0].contains("striped, less than 1% of the block.")
}

// With no trees or bank, a wide gouge leaves little of the darkest ink on a small block.
fn open_bare_shore(seed: Int) -> BrowserTab {
  open_studio(
    "/?print=75x75_3-1-1-{seed}_66-80-40-45-50-60-70-55-65-50-70-0-60-0-0_rings_widest_f4d58d-eba05f-c4574a-6b3a5b-1f2440_cream"
  )
}

test "an ink with 274 pixels is rolled over less than 1%, and one with none isn't printed" {
  set_time_limit(120s)
  expect cut_and_roll(open_bare_shore(12), 5)[1]
    == "Roll Indigo over the less than 1% that's still raised."

  tab = open_bare_shore(188)
  expect cut_and_roll(tab, 5)[1]
    == "There's nothing to print at this stage, since nothing is still raised."
  expect tab.count(css(".instructions li")) == 2
}

test "a sliver has joined its neighbor in the preview, the guide and the sheets" {
  set_time_limit(120s)
  grown = landscape.grow(Scene {}, first_block, 0, :widest, :finished)

  // This finds the middle of a patch that was sketched in the first ink and has joined the second.
  nearby = [0, -3, 3, -3600, 3600, -3603, -3597, 3597, 3603]
  at = List.filled_by(500_000, index => index + 36_000).first_where(middle => {
    nearby.all(
      step => grown.rough.tones[middle + step] == 1 and grown.plan.tones[middle + step] == 2
    )
  }) else panic("the widest tool leaves large slivers")

  (x, y) = (F64(at % 1200) / 6.0, F64(at / 1200) / 6.0)

  tab = open_studio()
  tab.click("3 mm")
  let_it_grow()
  expect color_at(tab, x, y) == tone_colors[2]
  tab.click("Slivers")
  expect color_at(tab, x, y) == "ff1a8c"
  tab.click("Stage 2: Apricot")
  expect meaning(color_at(tab, 200.0 - x, y)) == "raised "
  expect color_at(tab, x, y, canvas: ".proof canvas") == tone_colors[2]
  tab.click("Print all five guides")
  expect meaning(color_at(tab, 200.0 - x, y, canvas: "[data-stage='2'] > canvas")) == "raised "
}

test "the legend names each of the guide's colors" {
  tab = open_studio()
  tab.click("Carve")
  expect tab.texts(css(".legend li")) == ["Cut away now", "Leave raised", "Already gone"]
  for index, color in ["196, 43, 28", "201, 194, 180", "255, 255, 255"] {
    style = tab.attribute(css(".legend li:nth-child({index + 1}) .swatch"), "style") else ""
    expect style.contains(color)
  }
}
