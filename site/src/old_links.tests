// Someone with a half-cut block opens her link again, and needs the very same guides. So these
// fingerprints are never to be updated. A new way to grow a landscape needs a new kind of link.
import codec
import sha256
import test_tabs
import ./design { Design }
import ./landscape/landscape { Landscape }
import ./rules/stages { Stage, Surface }
import ./visits { let_it_grow, open_studio, pixels, saved_by, saved_fingerprint }

pub type OldLink = first | rays | wind | highest | lowest | bold | narrow | flat | framed | widened

// These have every tool and every sky, both kinds of tree, both banks, and both ends of every dial.
// In `rays` and `wind` no two numbers are alike, so that no two can change places unnoticed.
// `narrow` and `flat` are for other blocks. The last two have borders, and that of `widened` is
// narrower than its gouge.
pub table code(link: OldLink) -> Str {
  :first   => "3-1-1-2_66-80-40-45-50-60-70-55-65-50-70-30-60-0-55_rings_fine_f4d58d-eba05f-c4574a-6b3a5b-1f2440_cream"
  :rays    => "482113-90210-7-650001_31-72-60-83-100-77-94-41-58-86-97-45-69-52-36_rays_finest_16181f-cfe3df-4a84a8-8dbcc6-224a78_white"
  :wind    => "5150-777777-31416-28_78-57-30-64-75-43-22-88-49-33-61-50-79-38-71_wind_medium_eee3a0-b5c47c-5d9b7c-286260-122c2e_buff"
  :highest => "999999-999999-999999-999999_100-100-100-100-100-100-100-100-100-100-100-100-100-100-100_still_broad_d9d6cc-a5a59f-d9452b-4a4e57-16181f_white"
  :lowest  => "0-0-0-0_0-0-0-0-0-0-0-0-0-0-0-0-0-0-0_rings_fine_000000-000000-000000-000000-000000_cream"
  :bold    => "12-345-6789-101113_44-91-20-70-25-66-35-62-81-27-53-40-74-18-48_still_widest_f7cdbf-e2949f-9670a6-4b4682-1f2440_cream"
  :narrow  => "100x300_482113-90210-7-650001_31-72-60-83-100-77-94-41-58-86-97-45-69-52-36_rays_fine_f4d58d-eba05f-c4574a-6b3a5b-1f2440_cream"
  :flat    => "251x97_5150-777777-31416-28_78-57-30-64-75-43-22-88-49-33-61-50-79-38-71_wind_medium_eee3a0-b5c47c-5d9b7c-286260-122c2e_buff"
  :framed  => "border4_3-1-1-2_66-80-40-45-50-60-70-55-65-50-70-30-60-0-55_rings_fine_f4d58d-eba05f-c4574a-6b3a5b-1f2440_cream"
  :widened => "101x125_border1_5150-777777-31416-28_78-57-30-64-75-43-22-88-49-33-61-50-79-38-71_wind_medium_eee3a0-b5c47c-5d9b7c-286260-122c2e_buff"
}

pub fn OldLink.design(self) -> Design {
  design.from_code(code(self)) else panic("an old link still opens")
}

pub fn OldLink.grown(self) -> Landscape {
  landscape.grow(@design().scene, @design().block, @design().border, @design().tool, :finished)
}

table symbol(surface: Surface) -> u8 {
  :raised      => '#'
  :cut_now     => 'x'
  :cut_earlier => '.'
}

// This covers every pixel of the five guides, whatever colors they're shown in.
fn fingerprint(link: OldLink) -> Text {
  plan = link.grown().plan
  var hash = sha256.Sha256()
  for stage in 1..=5 {
    hash.add(stages.guide(plan, Stage(stage)).map(surface => symbol(surface)))
  }

  "{plan.width}x{plan.height} {codec.hex(hash.digest()[..8])}"
}

pub table first_fingerprint(link: OldLink) -> Str {
  :first   => "1200x900 f5ddfef36e6a1eab"
  :rays    => "1200x900 96fe2f6939eb2159"
  :wind    => "1200x900 f156210fb5fb7634"
  :highest => "1200x900 38685c18102041ec"
  :lowest  => "1200x900 884226ba00fa5b93"
  :bold    => "1200x900 04b19d6a182b4997"
  :narrow  => "600x1800 a5d3c8efae02491d"
  :flat    => "1506x582 fe93889da5ee3def"
  :framed  => "1200x900 d38260bd18dfc268"
  :widened => "606x750 afad52544cfccb00"
}

test "an old link gives the guides that it always gave, pixel for pixel" {
  set_time_limit(120s)
  link = OldLink.all[each(0..OldLink.all.size)]
  expect fingerprint(link) == first_fingerprint(link)
}

// A link's code, whose numbers depend on nothing but `index`. Every tool meets every sky.
fn drawn_code(index: Int) -> Text {
  var hash = sha256.Sha256()
  hash.add("{index}")
  bytes = hash.digest()
  seeds = List.filled_by(4, at => "{bytes.load_be32(4 * at) % 1_000_000}").join("-")
  settings = List.filled_by(15, at => "{bytes[16 + at] % 101}").join("-")
  cut = ["rings", "rays", "wind", "still"][index % 4]
  tool = ["finest", "fine", "medium", "broad", "widest"][index % 5]
  "{seeds}_{settings}_{cut}_{tool}_f4d58d-eba05f-c4574a-6b3a5b-1f2440_cream"
}

// The links above can't show a change to something rare, such as a cloud that only just crosses the
// sun.
test "three hundred more links give the tones that they always gave, at one pixel to the millimeter" {
  set_time_limit(120s)
  var hash = sha256.Sha256()
  for index in 0..300 {
    chosen = design.from_code(drawn_code(index)) else panic("an old link still opens")
    picture = landscape.sketched(chosen.scene, chosen.block, chosen.tool, 1)
    hash.add(picture.sorted_into_tones().tones.map(tone => u8(tone)))
  }

  expect codec.hex(hash.digest()[..8]) == "abc6e9ad35c6b1b4"
}

test "the five PNGs that are saved from an old link have those same pixels" with test_tabs {
  set_time_limit(240s)
  link = OldLink.all[each(0..OldLink.all.size)]
  expect saved_fingerprint(open_studio("/?print={code(link)}")) == first_fingerprint(link)
}

test "other inks, other paper and a reload leave the carving as it was" with test_tabs {
  set_time_limit(120s)
  tab = open_studio("/?print={code(:wind)}")
  tab.click("Ink")
  tab.type("Pot 1", "#000000")
  tab.click("White")
  tab.reload()
  let_it_grow()
  expect saved_fingerprint(tab) == first_fingerprint(:wind)

  // The print isn't mirrored, and has the new paper and inks, lightest first.
  colors: List<u32> = [0xfefdfaff, 0xb5c47cff, 0x5d9b7cff, 0x286260ff, 0x122c2eff, 0x000000ff]
  print = saved_by(tab, "Save the print", "finished-print.png")
  expect pixels(print) == OldLink.wind.grown().plan.tones.map(tone => colors[tone])
}
