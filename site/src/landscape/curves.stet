// Small helpers for blending numbers and for chance.
import random

pub fn mix(from: F64, to: F64, share: F64) -> F64 { from + (to - from) * share }

// How far `value` has come from `from` toward `to`, from 0 to 1.
pub fn ramp(from: F64, to: F64, value: F64) -> F64 {
  ((value - from) / (to - from)).clamp(0.0, 1.0)
}

// Like `ramp`, but it starts and ends gently.
pub fn ease(from: F64, to: F64, value: F64) -> F64 {
  share = ramp(from, to, value)
  share * share * (3.0 - 2.0 * share)
}

// The height of a half circle of radius 1, at this distance from its middle.
pub fn dome(offset: F64) -> F64 { max(1.0 - offset * offset, 0.0).sqrt() }

pub fn anywhere(edit rng: random.Rng, low: F64, high: F64) -> F64 { mix(low, high, rng.float()) }

// A number from 0 to 1 that looks random, but depends only on its arguments.
pub fn scatter(seed: Int, index: Int) -> F64 {
  var bits = (u32.wrap(seed) *% 0x9e3779b1) ^ (u32.wrap(index) *% 0x85ebca6b)
  bits = (bits ^ (bits >> 16)) *% 0x7feb352d
  bits = (bits ^ (bits >> 15)) *% 0x846ca68b
  F64(bits ^ (bits >> 16)) / 4294967296.0
}

// A smooth line that wanders between 0 and 1, and may turn once for each unit of `position`.
pub fn wander(seed: Int, position: F64) -> F64 {
  knot = position.floor()
  index = knot.to_int_clamped()
  mix(scatter(seed, index), scatter(seed, index + 1), ease(0.0, 1.0, position - knot))
}

// Like `wander`, but in straight lines with sharp turns.
pub fn zigzag(seed: Int, position: F64) -> F64 {
  knot = position.floor()
  index = knot.to_int_clamped()
  mix(scatter(seed, index), scatter(seed, index + 1), position - knot)
}
