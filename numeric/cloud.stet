// Moves the points to a frame of their own, so that no fit depends on where the part lies, how it's
// turned or what units it's measured in.

import vectors { Vec2, Vec3, vec3 }
import ../report/kinds { CurveKind, SurfaceKind }
import ../report/problem { BadInput, NoFit, max_coordinate, min_spread }
import ./directions { side_of }
import ./eigen

pub type V2 = Vec2<F64>
pub type V3 = Vec3<F64>

// Points whose centroid is the origin, and whose root mean square distance from it is 1. They
// spread most along x and least along z. 2D points have a z of 0. A point that the caller gave
// several times is here once, so count these and not the caller's.
pub type Cloud {
  pub readonly points: List<V3>,
  pub readonly spread: V3,  // The root mean square of each coordinate.
  is_2d: Bool,

  // How many numbers fix the shape that they're for. There are at least this many points.
  pub readonly parameters: Int,

  // A length that's small enough to be just the rounding of the caller's coordinates.
  pub readonly grain: F64,

  // Where this frame lies in the caller's.
  pub readonly origin: V3,
  pub readonly axes: [V3; 3],
  pub readonly unit: F64,
}
  claim @unit > min_spread

pub fn Cloud.for_curve(points: [V2], kind: CurveKind) -> Cloud {
  Cloud.of(points.map(point => Vec3.of(point, 0.0)), kind.parameters, is_2d: true)
}

pub fn Cloud.for_surface(points: [V3], kind: SurfaceKind) -> Cloud {
  Cloud.of(points, kind.parameters, is_2d: false)
}

fn Cloud.of(given: [V3], needed: Int, is_2d: Bool) -> Cloud {
  var magnitude = 0.0
  for index, point in given {
    largest = point.max_abs_component()
    if not point.is_finite() or largest > max_coordinate { fail BadInput.point(index) }
    magnitude = max(magnitude, largest)
  }

  if given.is_empty() or given.size < needed { fail NoFit.too_few_points(needed) }

  points = without_repeats(given)
  origin = centroid(points)
  unit = root_mean_squares(points.map(point => point - origin)).length()
  rounding = 4.0 * F64.epsilon() * magnitude
  if not (unit > max(rounding, min_spread)) { fail NoFit.coincident }

  // This comes second, so that enough readings of one place are refused as that.
  if points.size < needed { fail NoFit.too_few_points(needed) }

  var cloud = Cloud {
    points: points.map(point => (point - origin) / unit),
    spread: Vec3.zero(),
    is_2d,
    parameters: needed,
    grain: rounding / unit,
    origin,
    axes: [vec3(1.0, 0.0, 0.0), vec3(0.0, 1.0, 0.0), vec3(0.0, 0.0, 1.0)],
    unit,
  }

  // Squaring hides any spread under 1e-8 of the largest, so a thin cloud needs a second turn.
  for _ in 0..2 { cloud.turn_to_principal_axes() }
  cloud.spread = root_mean_squares(cloud.points)
  cloud
}

// Keeps the first of each set of equal points, in order.
fn without_repeats(points: [V3]) -> List<V3> {
  var seen = Set<(u64, u64, u64)>(), different = List<V3>()
  seen.reserve(points.size)
  for point in points {
    plain = point.map(plain_zero)
    if seen.add((plain.x.bits(), plain.y.bits(), plain.z.bits())) { different.push(point) }
  }

  different
}

// Turns -0 into 0, so that equal coordinates have the same bits and give the same angles.
pub fn plain_zero(coordinate: F64) -> F64 {
  claim if coordinate.is_finite() { result == coordinate }
  claim if coordinate == 0.0 { identical(result, 0.0) }

  coordinate + 0.0
}

fn Cloud.turn_to_principal_axes(edit self) {
  var scatter = [[0.0; 3]; 3]
  for point in @points { eigen.add_outer(edit scatter, [point.x, point.y, point.z]) }

  // Rounding can make the scatter across a 2D line negative. This keeps z last even so.
  if scatter[2][2] == 0.0 { scatter[2][2] = -1.0 }

  [x, y, z] = eigen.decompose(scatter).vectors
  turn = [vec3(x[0], x[1], x[2]), vec3(y[0], y[1], y[2]), vec3(z[0], z[1], z[2])]
  for edit point in @points {
    point = vec3(point.dot(turn[0]), point.dot(turn[1]), point.dot(turn[2]))
  }

  @axes = [@direction(turn[0]), @direction(turn[1]), @direction(turn[2])]
}

// The root mean square of the points' distances from their best line in 2D, or plane in 3D.
pub fn Cloud.bend(self) -> F64 {
  if @is_2d { @spread.y } else { @spread.z }
}

// These two allow only for rounding.
pub fn Cloud.is_collinear(self) -> Bool { @spread.y <= @grain }

pub fn Cloud.is_coplanar(self) -> Bool { @spread.z <= @grain }

// A probed line's errors of form can lie in any plane, so it takes more width than rounding to say
// how the part lies about it.
pub fn Cloud.is_too_narrow_for_a_surface(self) -> Bool {
  extents = @extents()
  @is_collinear() or extents.width < extents.length / 1000.0
}

// A sum of squared distances that's small enough to be just rounding.
pub fn Cloud.rounding_cost(self) -> F64 { F64(@points.size) * @grain * @grain }

// These two convert from the cloud's frame to the caller's.
pub fn Cloud.direction(self, local: V3) -> V3 {
  @axes[0] * local.x + @axes[1] * local.y + @axes[2] * local.z
}

pub fn Cloud.position(self, local: V3) -> V3 { @origin + @direction(local) * @unit }

// Converts a direction from the caller's frame to the cloud's.
pub fn Cloud.local(self, direction: V3) -> V3 {
  vec3(direction.dot(@axes[0]), direction.dot(@axes[1]), direction.dot(@axes[2]))
}

// Gives `f` each of the caller's x, y and z axes, as a direction in the cloud's frame.
pub fn Cloud.by_coordinate(self, f: fn(V3) -> F64) -> V3 {
  [a, b, c] = @axes
  vec3(f(vec3(a.x, b.x, c.x)), f(vec3(a.y, b.y, c.y)), f(vec3(a.z, b.z, c.z)))
}

// Returns how far the points stretch along a unit vector, in the caller's units.
pub fn Cloud.extent(self, along: V3) -> F64 {
  var low = F64.infinity(), high = -F64.infinity()
  for point in @points {
    low = min(low, point.dot(along))
    high = max(high, point.dot(along))
  }

  (high - low) * @unit
}

// How far points stretch along their principal axes, in the caller's units. `depth` is where they
// spread least, so in 2D it's the same as `width`.
pub data Extents { length: F64, width: F64, depth: F64 }

pub fn Cloud.extents(self) -> Extents {
  var low = vec3(1.0, 1.0, 1.0) * F64.infinity(), high = -low
  for point in @points { (low, high) = (low.min(point), high.max(point)) }

  size = (high - low) * @unit
  Extents { length: size.x, width: size.y, depth: if @is_2d { size.y } else { size.z } }
}

// The same in 2D, as seen along `axis`, which is a direction in the caller's frame.
pub fn Cloud.extents_across(self, axis: V3) -> Extents {
  along = @local(axis)
  x = side_of(along)
  y = along.cross(x)
  var scatter = [[0.0; 2]; 2]
  for point in @points { eigen.add_outer(edit scatter, [point.dot(x), point.dot(y)]) }

  [most, least] = eigen.decompose(scatter).vectors
  width = @extent(x * least[0] + y * least[1])
  Extents { length: @extent(x * most[0] + y * most[1]), width, depth: width }
}

// Returns the greatest distance between two points, in the cloud's units. It tries every pair.
pub fn Cloud.greatest_distance(self) -> F64 {
  var greatest = 0.0
  for a in @points {
    for b in @points { greatest = max(greatest, (a - b).length()) }
  }

  greatest
}

// Returns how far one principal axis tilts toward another, in radians for each unit of the points'
// error, given their spreads. It grows without limit as the two become too alike to tell apart.
pub fn Cloud.tilt_gain(self, wide: F64, narrow: F64) -> F64 {
  wide / (F64(@points.size).sqrt() * (wide * wide - narrow * narrow).abs())
}

// The second pass corrects the first one's rounding, which is large far from the origin.
fn centroid(points: [V3]) -> V3 {
  var mean = Vec3<F64>.zero()
  for _ in 0..2 {
    var total = Vec3<F64>.zero()
    for point in points { total += point - mean }
    mean += total / F64(points.size)
  }

  mean
}

fn root_mean_squares(points: [V3]) -> V3 {
  var total = Vec3<F64>.zero()
  for point in points { total += point * point }
  (total / F64(points.size)).map(F64.sqrt)
}
