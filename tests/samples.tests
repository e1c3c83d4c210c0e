// Makes points on known shapes, using nothing from the package.

import math { tau }
import random { Rng }
import vectors { Vec2, Vec3, vec2, vec3 }

pub type V2 = Vec2<F64>
pub type V3 = Vec3<F64>

pub fn uniform(edit rng: Rng, low: F64, high: F64) -> F64 { low + (high - low) * rng.float() }

pub fn heading(angle: F64) -> V2 { vec2(angle.cos(), angle.sin()) }

// Spaces the points evenly, from one end of the arc to the other.
pub fn arc(center: V2, radius: F64, from: F64, degrees: F64, count: Size) -> List<V2> {
  List.filled_by(
    count,
    i => center + heading(from + degrees.to_radians() * F64(i) / F64(count - 1)) * radius,
  )
}

// The same for an ellipse about (3, 4), whose major axis is at the angle `tilt`.
pub fn elliptic_arc(a: F64, b: F64, tilt: F64, from: F64, degrees: F64, count: Size) -> List<V2> {
  arc(vec2(0.0, 0.0), 1.0, from, degrees, count)
    .map(phase => vec2(3.0, 4.0) + (vec2(a, b) * phase).rotate(heading(tilt)))
}

// Even steps of t all round (a cos t, b sin t).
pub fn around_ellipse(a: F64, b: F64, count: Size) -> List<V2> {
  List.filled_by(count, i => vec2(a, b) * heading(tau * F64(i) / F64(count)))
}

// Adds an error with the standard deviation `noise` to each coordinate.
pub fn shaken_2d(points: [V2], noise: F64, edit rng: Rng) -> List<V2> {
  points.map(point => point + vec2(rng.normal(), rng.normal()) * noise)
}

pub fn shaken(points: [V3], noise: F64, edit rng: Rng) -> List<V3> {
  points.map(point => point + gaussian(edit rng) * noise)
}

// Keeps the first of each set of equal points.
pub fn each_once<Point: Equal + Copy>(points: [Point]) -> List<Point> {
  var different = List<Point>()
  for point in points { different.push_unique(point) }
  different
}

// Gives the whole list many times, moved by just enough that no point is a repeat.
pub fn reread(points: [V3], times: Size) -> List<V3> {
  List
    .filled_by(times, i => vec3(1e-12 * F64(i), 0.0, 0.0))
    .flat_map(shift => points.map(point => point + shift))
}

fn gaussian(edit rng: Rng) -> V3 { vec3(rng.normal(), rng.normal(), rng.normal()) }

// Where a part lies in space, and which way its own axes point.
pub data Pose { origin: V3, x: V3, y: V3, z: V3 }

pub fn Pose.random(edit rng: Rng) -> Pose {
  z = gaussian(edit rng).normalize_or_zero()
  x = z.cross(gaussian(edit rng)).normalize_or_zero()
  Pose { origin: gaussian(edit rng) * 100.0, x, y: z.cross(x), z }
}

pub fn Pose.upright() -> Pose {
  Pose {
    origin: vec3(0.0, 0.0, 0.0),
    x: vec3(1.0, 0.0, 0.0),
    y: vec3(0.0, 1.0, 0.0),
    z: vec3(0.0, 0.0, 1.0),
  }
}

pub fn Pose.at(self, x: F64, y: F64, z: F64) -> V3 { @origin + @x * x + @y * y + @z * z }

// Points on a cap of a sphere about the pose's origin. The first three are spaced around its rim.
pub fn cap(pose: Pose, radius: F64, degrees: F64, count: Size, edit rng: Rng) -> List<V3> {
  List.filled_by(count, i => {
    from_pole = degrees.to_radians() / 2.0 * if i < 3 { 1.0 } else { rng.float().sqrt() }
    around = heading(if i < 3 { tau * F64(i) / 3.0 } else { uniform(edit rng, 0.0, tau) })
      * from_pole.sin()
    pose.at(radius * around.x, radius * around.y, radius * from_pole.cos())
  })
}

// Points scattered over part of a cylinder about the pose's z axis.
pub fn sleeve(
  pose: Pose,
  radius: F64,
  length: F64,
  degrees: F64,
  count: Size,
  edit rng: Rng,
) -> List<V3> {
  List.filled_by(count, _ => {
    around = heading(uniform(edit rng, 0.0, degrees.to_radians())) * radius
    pose.at(around.x, around.y, uniform(edit rng, 0.0, length))
  })
}

// Points probed in whole rings about the pose's z axis, one ring at each height.
pub fn rings(pose: Pose, radius: F64, heights: [F64], per_ring: Size) -> List<V3> {
  heights.flat_map(height => List.filled_by(per_ring, i => {
    around = heading(tau * F64(i) / F64(per_ring)) * radius
    pose.at(around.x, around.y, height)
  }))
}

// Whether `hits` of 400 trials is about 19 in 20. This allows three standard deviations.
pub fn is_about_95_percent(hits: Int) -> Bool { 367 <= hits <= 393 }

// Whether each value is right to within 0.0001, as the owner's cases are.
pub fn are_near(values: [F64], expected: [F64]) -> Bool {
  values.size == expected.size
    and List.filled_by(values.size, i => values[i] - expected[i]).all(miss => miss.abs() <= 1e-4)
}

// The distance from the least value to the greatest.
pub fn range_of(values: [F64]) -> F64 {
  (values.max() else panic("there are values")) - (values.min() else panic("there are values"))
}

// The direction in which the points spread most, by the textbook formula.
pub fn longest_way(points: [V2]) -> V2 {
  var mean = Vec2<F64>.zero()
  for point in points { mean += point / F64(points.size) }
  offsets = points.map(point => point - mean)
  heading(offsets.sum(p => 2.0 * p.x * p.y).atan2(offsets.sum(p => p.x * p.x - p.y * p.y)) / 2.0)
}

// Whether the points' width is under a thousandth of their length. The search for the length's
// direction only settles on slender points, which are the ones that matter.
pub fn is_one_line(points: [V3]) -> Bool {
  var mean = Vec3<F64>.zero()
  for point in points { mean += point / F64(points.size) }
  var along = points[0] - points[points.size - 1]
  for _ in 0..5 {
    var pull = Vec3<F64>.zero()
    for point in points { pull += (point - mean) * along.dot(point - mean) }
    along = pull.normalize_or_zero()
  }

  x = along.unit_perpendicular() else panic("the points spread")
  section = points.map(point => vec2(x.dot(point), along.cross(x).dot(point)))
  across = longest_way(section)
  range_of(section.map(flat => across.dot(flat)))
    < range_of(points.map(point => along.dot(point))) / 1000.0
}

// Whether it's a unit vector whose largest component is positive, or one that ties with that.
pub fn points_as_reported(way: V3) -> Bool {
  way.length().is_near(1.0, 1e-12)
    and max(way.x, max(way.y, way.z)) >= way.max_abs_component() - 1e-6
}
