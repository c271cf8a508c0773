// What the dials say. A scene, a block and a tool decide the whole landscape.

pub type Percent = Int where 0 <= it <= 100

pub const seed_count = 1_000_000
pub type Seed = Int where 0 <= it < seed_count

// The direction in which the gouge crosses the sky.
pub table SkyCut | label: Str {
  rings          | "Rings"
  rays           | "Rays"
  wind           | "Wind"
  still          | "Still"
}

pub data Sky {
  seed: Seed = 3,
  sun_across: Percent = 66,
  sun_height: Percent = 80,
  clouds: Percent = 40,
  dusk: Percent = 45,
  cut: SkyCut = :rings,
}

pub fn Sky.cloud_count(self) -> Int { @clouds / 10 }

pub data Hills {
  seed: Seed = 1,
  ranges: Percent = 50,
  height: Percent = 60,
  ruggedness: Percent = 70,
  mist: Percent = 55,
}

pub fn Hills.range_count(self) -> Int { 1 + @ranges / 25 }

pub data Water {
  seed: Seed = 1,
  level: Percent = 65,
  ripples: Percent = 50,
  reflection: Percent = 70,
}

pub data Woods {
  seed: Seed = 2,
  density: Percent = 30,
  size: Percent = 60,
  broadleaf: Percent = 0,
  bank: Percent = 55,
}

pub fn Woods.tree_count(self) -> Int { @density / 5 }

pub data Scene {
  sky: Sky = Sky {},
  hills: Hills = Hills {},
  water: Water = Water {},
  woods: Woods = Woods {},
}

pub fn share(setting: Percent) -> F64 { F64(setting) / 100.0 }
