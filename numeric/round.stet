// One model for circles, spheres and cylinders.
//
// It holds a point on the surface and a curvature, and not a center and a radius. On a short arc
// those two can only move together, and go to infinity as it flattens, whereas a curvature just
// passes through 0. (Lukács, Martin and Marshall, 1998.)

import vectors { Vec3, vec3 }
import ../report/kinds { CurveKind, SurfaceKind }
import ./cloud { V3 }
import ./directions { side_of }
import ./eigen
import ./solver { Model, ParameterCount, Row, Solution }

// A step changes the curvature, moves the anchor along `normal`, tilts `normal` toward `across`,
// tilts it toward `along`, and spins `across` toward `along`. Each kind uses the first few of
// those.
pub table RoundKind | parameters: ParameterCount      | bend_along: F64 {
  circle            | CurveKind.circle.parameters     | 0.0
  sphere            | SurfaceKind.sphere.parameters   | 1.0
  cylinder          | SurfaceKind.cylinder.parameters | 0.0
}

// The three directions are unit vectors at right angles. `along` is a cylinder's axis, and is z for
// a circle. If the curvature is positive, `normal` points outward.
pub data Round { kind: RoundKind, anchor: V3, normal: V3, across: V3, along: V3, curvature: F64 }

// With a radius of more than about 1 / sqrt(epsilon) times the points' spread, the whole bend is
// smaller than the rounding of the center.
const least_curvature = 1.5e-8

// As a share of the radius, this is too near the center for a point to have a direction from it.
const dead_center = 1e-8

pub Round is Model {
  fn parameter_count(self) -> ParameterCount { @kind.parameters }

  fn distance(self, point: V3) -> (F64, Row) {
    offset = point - @anchor
    u = offset.dot(@normal)
    v = offset.dot(@across)
    w = offset.dot(@along)
    k = @curvature
    squared = u * u + v * v + @kind.bend_along * w * w

    // This is the way from the center to the point, in radii.
    ray = vec3(1.0 + k * u, k * v, @kind.bend_along * k * w)
    reach = ray.length()
    distance = (2.0 * u + k * squared) / (1.0 + reach)

    // Any direction will do for a point at the center, and an odd one breaks the points' symmetry.
    if reach < dead_center {
      return (distance, [0.4 / (k * k), -0.6, 0.8 / k, 0.6 * w, 0.8 * w])
    }

    scale = 1.0 / reach
    (
      distance,
      [
        0.5 * (squared - distance * distance) * scale,
        -ray.x * scale,
        v * scale,
        (ray.x * w - ray.z * u) * scale,
        ray.y * w * scale,
      ],
    )
  }

  fn moved(self, step: Row) -> Round? {
    normal = try (@normal + @across * step[2] + @along * step[3]).normalize()
    spun = @along - @across * step[4]
    along = try (spun - normal * spun.dot(normal)).normalize()
    across = along.cross(normal)
    Round {
      ..self,
      anchor: @anchor + @normal * step[1],
      normal,
      across,
      along,
      curvature: @curvature + step[0],
    }
  }
}

// Returns the line or plane that best fits a cloud, as a start for points that are nearly flat.
pub fn Round.flat(kind: RoundKind) -> Round {
  (normal, along) = if kind is :circle {
    (vec3(0.0, 1.0, 0.0), vec3(0.0, 0.0, 1.0))
  } else {
    (vec3(0.0, 0.0, 1.0), vec3(1.0, 0.0, 0.0))
  }

  Round { kind, anchor: Vec3.zero(), normal, across: along.cross(normal), along, curvature: 0.0 }
}

// Returns Taubin's algebraic fit of a|p|² + b·p + c = 0, which needs no starting point. A circle or
// a cylinder is fitted as seen along the unit vector `axis`, and a sphere ignores that. Returns
// none if the points all look like one.
pub fn Round.guess(kind: RoundKind, points: [V3], axis: V3) -> Round? {
  hidden = axis * (1.0 - kind.bend_along)
  count = F64(points.size)
  var mean = Vec3<F64>.zero(), mean_square = 0.0
  for point in points { mean += point / count }
  for point in points {
    mean_square += without(point - mean, hidden).length_squared() / count
  }

  if mean_square == 0.0 { return none }

  // The first term keeps b at right angles to the axis, by making that direction a poor fit.
  var scatter = [[0.0; 4]; 4]
  barrier = hidden * (2.0 * count * mean_square).sqrt()
  eigen.add_outer(edit scatter, [0.0, barrier.x, barrier.y, barrier.z])
  weight = 0.5 / mean_square.sqrt()
  for point in points {
    seen = without(point - mean, hidden)
    eigen.add_outer(edit scatter, [
      (seen.length_squared() - mean_square) * weight,
      seen.x,
      seen.y,
      seen.z,
    ])
  }

  // These coefficients have |b|² - 4ac = 1, so the curvature is 2a.
  best = eigen.decompose(scatter).vectors[3]
  a = best[0] * weight
  b = without(vec3(best[1], best[2], best[3]), hidden)

  // On a whole circle b is nothing but rounding, and any side will do for the anchor.
  normal = try if b.length() > dead_center { b.normalize() } else { axis.unit_perpendicular() }
  along = if kind is :sphere { try normal.unit_perpendicular() } else { axis }
  anchor = mean + normal * (2.0 * a * mean_square / (1.0 + b.length()))
  Round { kind, anchor, normal, across: along.cross(normal), along, curvature: 2.0 * a }
}

// Returns the circle or the sphere about `center` that best fits the points, or none if that center
// is the origin.
pub fn Round.best_about(kind: RoundKind, center: V3, points: [V3]) -> Round? {
  radius = points.sum(point => (point - center).length()) / F64(points.size)
  normal = try (-center).normalize()
  along = if kind is :sphere { try normal.unit_perpendicular() } else { vec3(0.0, 0.0, 1.0) }
  anchor = center + normal * radius
  Round { kind, anchor, normal, across: along.cross(normal), along, curvature: 1.0 / radius }
}

// Returns the shape that has this center and radius, anchored on the side that faces the origin. A
// circle or a cylinder is about the unit vector `axis`.
pub fn Round.of(kind: RoundKind, center: V3, axis: V3, radius: F64) -> Round {
  inward = without(-center, axis * (1.0 - kind.bend_along))
  normal = if inward.length() > dead_center { inward / inward.length() } else { side_of(axis) }
  along = if kind is :sphere { side_of(normal) } else { axis }
  anchor = center + normal * radius
  Round { kind, anchor, normal, across: along.cross(normal), along, curvature: 1.0 / radius }
}

// Removes the part of `vector` that lies along `direction`, which has a length of 1 or 0.
fn without(vector: V3, direction: V3) -> V3 { vector - direction * vector.dot(direction) }

// Turns the shape about its anchor until `along` has the direction of `axis`. Returns none if
// that's zero, or is the normal.
pub fn Round.turned_to(self, axis: V3) -> Round? {
  along = try axis.normalize()
  normal = try without(@normal, along).normalize()
  Round { ..self, normal, across: along.cross(normal), along }
}

pub fn Round.is_flat(self) -> Bool { @curvature.abs() < least_curvature }

// Returns the shape, or if it's flat, the nearest one that still has a center.
pub fn Round.with_a_bend(self) -> Round {
  if @is_flat() {
    Round { ..self, curvature: least_curvature.copysign(@curvature) }
  } else {
    self
  }
}

// Returns about how large each part of a step can be, before distances stop changing in proportion.
pub fn Round.strides(self) -> Row {
  size = min(@radius(), 1.0)
  match @kind {
    :circle => [1.0 / size, size, 1.0, 0.0, 0.0]
    :sphere => [1.0 / size, size, 1.0, 1.0, 0.0]
    :cylinder => [1.0 / size, size, 1.0, size, size]
  }
}

pub fn Round.radius(self) -> F64 { 1.0 / @curvature.abs() }

// A sphere bends two ways.
pub fn Round.total_curvature(self) -> F64 { @curvature.abs() * (1.0 + @kind.bend_along) }

// For a cylinder, this is the point of the axis that's nearest to the cloud's origin.
pub fn Round.center(self) -> V3 { @anchor - @normal / @curvature + @along * @slide() }

fn Round.slide(self) -> F64 {
  if @kind is :cylinder { -@anchor.dot(@along) } else { 0.0 }
}

pub fn radius_gain(solution: Solution<Round>) -> F64 {
  solution.gain([solution.model.radius().powi(2), 0.0, 0.0, 0.0, 0.0])
}

// Returns the gain of the center's coordinate in a given direction.
pub fn center_gain(solution: Solution<Round>, direction: V3) -> F64 {
  round = solution.model
  radius = 1.0 / round.curvature
  normal = direction.dot(round.normal)
  across = direction.dot(round.across)
  along = direction.dot(round.along)

  // As a cylinder's axis tilts, a different point of it comes nearest to the cloud's origin.
  lever = if round.kind is :cylinder { round.anchor } else { Vec3<F64>.zero() }
  solution.gain([
    normal * radius * radius,
    normal,
    -across * radius,
    along * (lever.dot(round.normal) - radius) - normal * round.slide(),
    along * lever.dot(round.across) - across * round.slide(),
  ])
}

// Returns the gain of the angle by which a cylinder's axis is off, in any direction.
pub fn axis_gain(solution: Solution<Round>) -> F64 {
  solution.gain([0.0, 0.0, 0.0, 1.0, 0.0]).hypot(solution.gain([0.0, 0.0, 0.0, 0.0, 1.0]))
}
