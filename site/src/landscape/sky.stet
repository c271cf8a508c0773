// The sky, with its sun and clouds.
import random
import ./curves { anywhere, dome, ease, mix, ramp, wander }
import ./frame { Frame }
import ./gouge { Gouge }
import ./scene { Sky, share }
import ./sketch { Paint, Sketch }

const sun_radius = 13.0

pub data Sun { x: F64, y: F64 }

pub fn sun(sky: Sky, frame: Frame, horizon: F64) -> Sun {
  // This is at least 5 mm, or the sky between the sun and the edge could be lost as a sliver.
  gap = 5.0 / min(frame.scale, 1.0)
  Sun {
    x: mix(sun_radius + gap, frame.width - sun_radius - gap, share(sky.sun_across)),
    y: mix(horizon - 5.0, sun_radius + gap, share(sky.sun_height)),
  }
}

pub fn paint(edit picture: Sketch, sky: Sky, horizon: F64, gouge: Gouge) {
  frame = picture.frame
  (light, spread) = (sun(sky, frame, horizon), frame.spread())
  for column in picture.columns() {
    picture.paint(
      column,
      0.0,
      horizon,
      y => open_sky(sky, spread, light, horizon, gouge, column.x, y),
    )
  }

  for index in 0..sky.cloud_count() {
    paint_cloud(edit picture, grow_cloud(sky.seed, index, frame, horizon), light, gouge)
  }
}

// The sky darkens with height and with distance from the sun, whose disc is bare paper.
fn open_sky(
  sky: Sky,
  spread: F64,
  light: Sun,
  horizon: F64,
  gouge: Gouge,
  x: F64,
  y: F64,
) -> Paint {
  (right, up) = (x - light.x, light.y - y)
  distance = (right * right + up * up).sqrt()
  if distance < sun_radius { return Paint { shade: 0.0 } }

  altitude = ramp(horizon * 0.8, 0.0, y)
  gloom = 0.62 * ramp(sun_radius, 150.0, distance) + 0.38 * altitude
  glow = ramp(sun_radius + 3.0, 55.0, distance)
  grain = match sky.cut {
    :rings => gouge.grain(sky.seed, right.atan2(up) * 55.0, distance)
    :rays => gouge.grain(sky.seed, distance, right.atan2(up) * 42.0 * spread, length: 6.0)
    :wind => gouge.grain(sky.seed, x, y + gust(sky.seed, x, y), length: 5.0)
    :still => gouge.grain(sky.seed, x, y + 1.5 * wander(sky.seed, x / 45.0 + y / 30.0), length: 7.0)
  }

  // Low down, the sky stays lighter than the hills.
  shade = 1.0 + gloom * glow * mix(0.5, 3.4, share(sky.dusk))
  Paint { shade: min(shade, 2.0 + 2.0 * altitude * altitude), grain }
}

fn gust(seed: Int, x: F64, y: F64) -> F64 {
  7.0 * (x / 19.0 + y / 34.0 + F64(seed % 100)).sin() + 9.0 * wander(seed, x / 47.0 - y / 90.0)
}

// A cloud is a row of round puffs on a flat base.
type Puff { x: F64, radius: F64 }
type Cloud { seed: Int, base: F64, puffs: List<Puff> }

fn grow_cloud(seed: Int, index: Int, frame: Frame, horizon: F64) -> Cloud {
  var rng = random.stream(seed, index)

  // Steps of the golden ratio spread any number of clouds across the sky.
  middle = (wander(seed, 0.0) + F64(index) * 0.618).floor_mod(1.0) * frame.width
  base = horizon * anywhere(edit rng, 0.16, 0.46)
  reach = anywhere(edit rng, 15.0, 28.0)
  var puffs = List<Puff>()
  for place in [-0.15, 0.3, -0.55, 0.65, -0.95, 1.0] {
    radius = reach * mix(0.56, 0.15, place.abs()) * anywhere(edit rng, 0.75, 1.15)
    puffs.push(Puff { x: middle + place * reach, radius })
  }

  Cloud { seed: seed + index, base, puffs }
}

// A cloud is bare paper like the sun, so one that crosses the sun is a silhouette instead.
fn paint_cloud(edit picture: Sketch, cloud: Cloud, light: Sun, gouge: Gouge) {
  is_backlit = cloud.puffs.any(puff => {
    (puff.x - light.x).hypot(cloud.base - puff.radius / 2.0 - light.y) < sun_radius + 8.0
  })

  (body, underside) = if is_backlit { (3.0, 2.62) } else { (0.0, 0.36) }
  for puff in cloud.puffs {
    half_width = 0.6 * puff.radius + 5.0
    for column in picture.columns(puff.x - half_width, puff.x + half_width) {
      bulge = dome((column.x - puff.x) / half_width)
      picture.paint(column, cloud.base - puff.radius * bulge, cloud.base + bulge, y => {
        Paint {
          shade: mix(body, underside, ease(cloud.base - 9.0, cloud.base - 3.0, y)),
          grain: gouge.grain(cloud.seed, column.x, y - cloud.base + gouge.pitch() * 0.7),
        }
      })
    }
  }
}
