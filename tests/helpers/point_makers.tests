// Makes points on known shapes, using nothing from the package.

import math { tau }
import random { Rng }
import vectors { Vec2, Vec3, vec2, vec3 }

pub type V2 = Vec2<F64>
pub type V3 = Vec3<F64>

pub const z_axis = vec3(0.0, 0.0, 1.0)

pub fn uniform(edit rng: Rng, low: F64, high: F64) -> F64 { low + (high - low) * rng.float() }

// Every power of ten from `low` to `high` is as likely as any other.
pub fn log_uniform(edit rng: Rng, low: F64, high: F64) -> F64 {
  uniform(edit rng, low.ln(), high.ln()).exp()
}

pub fn heading(angle: F64) -> V2 { vec2(angle.cos(), angle.sin()) }

// The point that's this far from the z axis, this far round it, and this far along it.
pub fn cylindrical(radius: F64, degrees: F64, height: F64) -> V3 {
  around = heading(degrees.to_radians()) * radius
  vec3(around.x, around.y, height)
}

// Spaces the points evenly, from one end of the arc to the other.
pub fn arc(center: V2, radius: F64, from: F64, degrees: F64, count: Size) -> List<V2> {
  List.filled_by(
    count,
    i => center + heading(from + degrees.to_radians() * F64(i) / F64(count - 1)) * radius,
  )
}

// The same for an ellipse about (3, 4), whose major axis is at the angle `tilt`.
pub fn elliptic_arc(a: F64, b: F64, tilt: F64, from: F64, degrees: F64, count: Size) -> List<V2> {
  arc(vec2(0.0, 0.0), 1.0, from, degrees, count)
    .map(phase => vec2(3.0, 4.0) + (vec2(a, b) * phase).rotate(heading(tilt)))
}

// Even steps of t all round (a cos t, b sin t).
pub fn around_ellipse(a: F64, b: F64, count: Size) -> List<V2> {
  List.filled_by(count, i => vec2(a, b) * heading(tau * F64(i) / F64(count)))
}

// Adds an error with the standard deviation `noise` to each coordinate.
pub fn shaken_2d(points: [V2], noise: F64, edit rng: Rng) -> List<V2> {
  points.map(point => point + vec2(rng.normal(), rng.normal()) * noise)
}

pub fn shaken(points: [V3], noise: F64, edit rng: Rng) -> List<V3> {
  points.map(point => point + gaussian(edit rng) * noise)
}

// Gives the whole list many times, moved by just enough that no point is a repeat.
pub fn reread(points: [V3], times: Size) -> List<V3> {
  List
    .filled_by(times, i => vec3(1e-12 * F64(i), 0.0, 0.0))
    .flat_map(shift => points.map(point => point + shift))
}

fn gaussian(edit rng: Rng) -> V3 { vec3(rng.normal(), rng.normal(), rng.normal()) }

// Where a part lies in space, and which way its own axes point.
pub data Pose { origin: V3, x: V3, y: V3, z: V3 }

pub fn Pose.random(edit rng: Rng) -> Pose {
  z = gaussian(edit rng).normalize_or_zero()
  x = z.cross(gaussian(edit rng)).normalize_or_zero()
  Pose { origin: gaussian(edit rng) * 100.0, x, y: z.cross(x), z }
}

pub fn Pose.upright() -> Pose {
  Pose { origin: vec3(0.0, 0.0, 0.0), x: vec3(1.0, 0.0, 0.0), y: vec3(0.0, 1.0, 0.0), z: z_axis }
}

pub fn Pose.at(self, x: F64, y: F64, z: F64) -> V3 { @origin + @x * x + @y * y + @z * z }

// Points on a cap of a sphere about the pose's origin. The first three are spaced around its rim.
pub fn cap(pose: Pose, radius: F64, degrees: F64, count: Size, edit rng: Rng) -> List<V3> {
  List.filled_by(count, i => {
    from_pole = degrees.to_radians() / 2.0 * if i < 3 { 1.0 } else { rng.float().sqrt() }
    around = heading(if i < 3 { tau * F64(i) / 3.0 } else { uniform(edit rng, 0.0, tau) })
      * from_pole.sin()
    pose.at(radius * around.x, radius * around.y, radius * from_pole.cos())
  })
}

// Points scattered over part of a cylinder about the pose's z axis.
pub fn sleeve(
  pose: Pose,
  radius: F64,
  length: F64,
  degrees: F64,
  count: Size,
  edit rng: Rng,
) -> List<V3> {
  List.filled_by(count, _ => {
    around = heading(uniform(edit rng, 0.0, degrees.to_radians())) * radius
    pose.at(around.x, around.y, uniform(edit rng, 0.0, length))
  })
}

// Points probed in whole rings about the pose's z axis, one ring at each height.
pub fn rings(pose: Pose, radius: F64, heights: [F64], per_ring: Size) -> List<V3> {
  heights.flat_map(height => List.filled_by(per_ring, i => {
    around = heading(tau * F64(i) / F64(per_ring)) * radius
    pose.at(around.x, around.y, height)
  }))
}

// On so small a grid, points are often repeated, in line or symmetric.
pub type Cell = Int where -2 <= it <= 2
pub type Cells = List<(Cell, Cell, Cell)> where it.size <= 12

pub fn on_grid(cells: Cells) -> List<V3> { cells.map(((x, y, z)) => vec3(F64(x), F64(y), F64(z))) }
