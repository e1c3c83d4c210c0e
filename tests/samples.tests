// Makes points on known shapes, using nothing from the package.

import random { Rng }
import vectors { Vec2, vec2 }

pub type V2 = Vec2<F64>

pub fn uniform(edit rng: Rng, low: F64, high: F64) -> F64 { low + (high - low) * rng.float() }

pub fn heading(angle: F64) -> V2 { vec2(angle.cos(), angle.sin()) }

// Adds an error with the standard deviation `noise` to each coordinate.
pub fn shaken_2d(points: [V2], noise: F64, edit rng: Rng) -> List<V2> {
  points.map(point => point + vec2(rng.normal(), rng.normal()) * noise)
}

// Whether `hits` of 400 trials is about 19 in 20. This allows three standard deviations.
pub fn is_about_95_percent(hits: Int) -> Bool { 367 <= hits <= 393 }
