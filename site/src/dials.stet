// The dials, and the part of a scene that each one sets.
import random
import ./landscape/scene { Percent, Scene, Seed, SkyCut, seed_count }

pub table Layer | label: Str {
  sky           | "Sky"
  hills         | "Hills"
  water         | "Water"
  trees         | "Trees"
}

// A surprise sets each dial between `low` and `high`, where the picture usually comes out well.
pub table Dial | layer: Layer | label: Str   | step: Int | low: Percent | high: Percent {
  sun_across   | :sky         | "Sun across" | 1         | 20           | 80
  sun_height   | :sky         | "Sun height" | 1         | 55           | 100
  clouds       | :sky         | "Clouds"     | 10        | 0            | 60
  dusk         | :sky         | "Dusk"       | 1         | 20           | 90
  ranges       | :hills       | "Ranges"     | 25        | 25           | 100
  height       | :hills       | "Height"     | 1         | 35           | 85
  ruggedness   | :hills       | "Crags"      | 1         | 0            | 100
  mist         | :hills       | "Mist"       | 1         | 35           | 90
  level        | :water       | "Level"      | 1         | 45           | 85
  ripples      | :water       | "Ripples"    | 1         | 20           | 90
  reflection   | :water       | "Reflection" | 1         | 40           | 100
  density      | :trees       | "How many"   | 5         | 10           | 50
  size         | :trees       | "Size"       | 1         | 30           | 80
  broadleaf    | :trees       | "Broadleaf"  | 1         | 0            | 60
  bank         | :trees       | "Bank"       | 1         | 25           | 75
}

pub fn setting(scene: Scene, dial: Dial) -> edit Percent {
  match dial {
    :sun_across => scene.sky.sun_across
    :sun_height => scene.sky.sun_height
    :clouds => scene.sky.clouds
    :dusk => scene.sky.dusk
    :ranges => scene.hills.ranges
    :height => scene.hills.height
    :ruggedness => scene.hills.ruggedness
    :mist => scene.hills.mist
    :level => scene.water.level
    :ripples => scene.water.ripples
    :reflection => scene.water.reflection
    :density => scene.woods.density
    :size => scene.woods.size
    :broadleaf => scene.woods.broadleaf
    :bank => scene.woods.bank
  }
}

// The number on a dial's face. One that counts things shows their count.
pub fn reading(scene: Scene, dial: Dial) -> Int {
  match dial {
    :clouds => scene.sky.cloud_count()
    :ranges => scene.hills.range_count()
    :density => scene.woods.tree_count()
    else => setting(scene, dial)
  }
}

// The stop on this dial that's nearest to `position`.
pub fn Dial.nearest_stop(self, position: F64) -> Percent {
  ((position / F64(@step)).round() * F64(@step)).to_int_clamped(0, 100)
}

// Gives one layer new shapes, and leaves its dials and the other layers alone.
pub fn regrow(edit scene: Scene, layer: Layer, seed: Seed) {
  match layer {
    :sky => scene.sky.seed = seed
    :hills => scene.hills.seed = seed
    :water => scene.water.seed = seed
    :trees => scene.woods.seed = seed
  }
}

pub fn regrow_all(edit scene: Scene, seed: Seed) {
  var rng = random.new(seed)
  for layer in Layer.all { regrow(edit scene, layer, rng.below(seed_count)) }
}

pub fn surprise(seed: Seed) -> Scene {
  var scene = Scene {}, rng = random.stream(seed, 1)
  regrow_all(edit scene, seed)
  scene.sky.cut = SkyCut.all[rng.below(SkyCut.all.size)]
  for dial in Dial.all {
    setting(edit scene, dial) = dial.nearest_stop(F64(rng.between(dial.low, dial.high)))
  }

  scene
}
