// Cylinders through eight points or fewer, which can't show their own noise.

import formfit { NoFit, Options, fit_cylinder, simplest_surface }
import math { tau }
import random
import vectors { vec3 }
import ./helpers/known_cylinders { angle_to, crossing, reaches }
import ./helpers/point_makers { V3, heading, shaken, uniform, z_axis }

// Three probings of a bore of radius 12.5 about the z axis.
const rings_of_three: List<V3> = [
  vec3(12.5, 0.001, 0.001),
  vec3(-6.25, 10.825, 0.002),
  vec3(-6.249, -10.824, 0.003),
  vec3(12.502, 0.0, 20.0),
  vec3(-6.249, 10.828, 19.999),
  vec3(-6.252, -10.826, 20.0),
]

const rings_of_four: List<V3> = [
  vec3(12.501, 0.001, 0.0),
  vec3(-0.001, 12.502, -0.001),
  vec3(-12.502, -0.001, 0.0),
  vec3(-0.001, -12.501, -0.001),
  vec3(12.499, 0.0, 19.999),
  vec3(-0.002, 12.5, 20.0),
  vec3(-12.5, 0.0, 19.999),
  vec3(0.001, -12.502, 19.999),
]

const staggered_rings: List<V3> = [
  vec3(12.501, 0.0, 0.0),
  vec3(0.0, 12.499, 0.0),
  vec3(-12.5, 0.0, 0.0),
  vec3(0.0, -12.501, 0.0),
  vec3(8.839, 8.839, 20.0),
  vec3(-8.838, 8.839, 20.0),
  vec3(-8.839, -8.84, 20.0),
  vec3(8.839, -8.838, 20.0),
]

const across_bore = vec3(1.0, 0.0, 0.0)

test "two rings of three are flagged, in millimetres or metres" {
  unit = each(1.0, 1000.0)
  cylinder = fit_cylinder(rings_of_three.map(point => point / unit)).shape
  expect cylinder.radius is :too_uncertain(radius)
    and (radius.value * unit).is_near(13.7066, 1e-4)
    and radius.uncertainty * unit >= 1.2
  expect cylinder.axis.uncertainty >= 1.5
}

test "two rings of four are flagged" {
  expect fit_cylinder(rings_of_four).shape.radius is :too_uncertain(radius)
    and radius.value.is_near(13.3466, 1e-4)
    and radius.uncertainty >= 0.84
}

test "a hint along the bore pins it, in millimetres or metres" {
  (points, expected) = each((rings_of_three, 12.5006), (rings_of_four, 12.5009))
  unit = each(1.0, 1000.0)
  options = Options { axis_hint: z_axis }
  cylinder = fit_cylinder(points.map(point => point / unit), options).shape
  expect cylinder.radius is :pinned(radius) and (radius.value * unit).is_near(expected, 1e-4)
  expect cylinder.axis.value.cross(z_axis).length() < 0.001
}

test "the simplest surface for two rings of three is the flagged cylinder" {
  expect simplest_surface(rings_of_three, 0.01, [:plane, :cylinder]).chosen is some(fit)
    and fit.shape is :cylinder(cylinder)
    and cylinder.radius is :too_uncertain(_)
    and cylinder == fit_cylinder(rings_of_three).shape
}

test "staggered rings pin the bore, even against a hint" {
  options = each(Options {}, Options { axis_hint: across_bore })
  cylinder = fit_cylinder(staggered_rings, options).shape
  expect cylinder.radius is :pinned(radius)
    and radius.value.is_near(12.5002, 1e-4)
    and radius.uncertainty < 0.001
  expect cylinder.axis.value.cross(z_axis).length() < 0.001
}

test "if points suit two cylinders, both are reached, and a hint picks either" (seed: u32) {
  set_time_limit(120s)
  var rng = random.new(seed)
  (narrow, wide, exact) = crossing(each(5..=8), edit rng)

  // This is the worst luck: the noise leaves the points exactly on one of the two.
  lucky = if rng.below(2) == 0 { narrow } else { wide }
  points = shaken(exact, 1e-5 * narrow.radius, edit rng).map(point => lucky.nearest(point))
  unhinted = fit_cylinder(points).shape
  expect unhinted.radius is not :pinned(_)
  for part in [narrow, wide] {
    hinted = fit_cylinder(points, Options { axis_hint: part.pose.z }).shape
    expect reaches(unhinted, part, points) and reaches(hinted, part, points)
    expect angle_to(hinted, part.pose.z) < 0.25
  }
}

// The axis of one of the other cylinders that two rings of four lie on.
const diagonal = vec3(1.0, 1.0, 0.0)

// Two rings in a bore of radius 12.5 about the z axis, with the second turned by `twist`.
fn twisted_rings(per_ring: Size, length: F64, twist: F64) -> List<V3> {
  List.filled_by(2 * per_ring, i => {
    ring = F64(i / per_ring)
    around = heading(tau * F64(i) / F64(per_ring) + ring * twist) * 12.5
    vec3(around.x, around.y, ring * length)
  })
}

// The points are exactly on the bore, and twisting takes them off the cylinders that lie across it.
test "another cylinder counts just if it misses no point by over a thousandth of their span" (
  seed: u32,
) {
  set_time_limit(120s)
  var rng = random.new(seed)
  points = twisted_rings(4, uniform(edit rng, 10.0, 50.0), uniform(edit rng, 0.0, 0.02))
  span =
    points.flat_map(a => points.map(b => (a - b).length())).max() else panic("there are points")

  // With this much noise given, a hint can pick the other cylinder, so its miss can be measured.
  other = fit_cylinder(points, Options { point_noise: 0.1, axis_hint: diagonal })
  expect angle_to(other.shape, diagonal) < 0.1
  hinted = fit_cylinder(points, Options { axis_hint: diagonal }).shape
  unhinted = fit_cylinder(points).shape
  if other.max_deviation() <= span / 1000.0 {
    expect angle_to(hinted, diagonal) < 0.1 and unhinted.axis.uncertainty > 1.5
  } else {
    expect hinted == unhinted and unhinted.radius is :pinned(radius) and radius.uncertainty < 1e-6
  }
}

test "a ninth point or a given noise is left to settle it" {
  points = twisted_rings(4, 20.0, 0.002)
  expect fit_cylinder(points).shape.radius is :too_uncertain(_)
  for fit in [
    fit_cylinder(points + [points[0] + z_axis * 1e-9], Options { axis_hint: diagonal }),
    fit_cylinder(points, Options { point_noise: 1e-4, axis_hint: diagonal }),
  ] {
    expect fit.shape.radius is :pinned(radius) and radius.value.is_near(12.5, 1e-6)
  }
}

// Each ring is then so small that it's close to a cylinder whose diameter is the bore's length.
test "staggered rings far apart suit a cylinder across the bore, and a hint rules it out" (
  seed: u32,
) {
  set_time_limit(120s)
  var rng = random.new(seed)
  length = uniform(edit rng, 500.0, 3000.0)
  points = shaken(twisted_rings(4, length, tau / 8.0), 0.001, edit rng)
  expect fit_cylinder(points).shape.radius is :too_uncertain(radius)
    and radius.uncertainty > 0.45 * length
  expect fit_cylinder(points, Options { axis_hint: z_axis }).shape.radius is :pinned(radius)
    and radius.value.is_near(12.5, 0.01)
}

// One start of the search runs out of steps 7% off this rod's radius, near enough to count.
test "a cylinder that isn't the best fit near its own axis doesn't count" {
  rod = [
    vec3(9.14, 8.527, 730.659),
    vec3(-12.467, 0.91, 1071.087),
    vec3(10.802, 6.291, 873.367),
    vec3(-4.341, 11.722, 487.622),
    vec3(-12.083, 3.2, 1018.939),
    vec3(1.787, 12.372, 70.722),
    vec3(-12.5, 0.097, 996.184),
    vec3(7.335, 10.122, 110.228),
  ]
  expect fit_cylinder(rod).shape.radius is :pinned(radius)
    and radius.value.is_near(12.5, 0.002)
    and radius.uncertainty < 0.01
}

// They're on a wire of radius 0.1, and also on one of radius 0.062 whose axis is all but the same.
test "five points on a long wire don't pin the wrong radius" {
  wire = [
    vec3(-0.04145, -0.09101, 489.0),
    vec3(0.0902, -0.04318, 2582.0),
    vec3(0.06198, -0.07847, 2894.0),
    vec3(0.09984, -0.00566, 2714.0),
    vec3(-0.04747, -0.08801, 1707.0),
  ]
  options = Options { point_noise: 1e-5 }
  expect fit_cylinder(wire, options) fails NoFit.collinear

  // This is just wide enough for its length.
  shorter = wire.map(point => vec3(point.x, point.y, point.z / 30.0))
  expect fit_cylinder(shorter, options).shape.radius is :too_uncertain(radius)
    and radius.value.is_near(0.1, radius.uncertainty + 0.001)
}

// They're on a rod of radius 1, and also on one of radius 1.57.
test "five points that are nearly in one plane along a rod don't pin the wrong radius" {
  rod = [
    vec3(-0.991539, 0.12981, 270.0),
    vec3(0.53065, -0.847591, 76.0),
    vec3(-0.995391, 0.0959, 252.0),
    vec3(-0.066181, -0.997808, 4.0),
    vec3(-0.821545, -0.570144, 29.0),
  ]
  expect fit_cylinder(rod, Options { point_noise: 1e-6 }).shape.radius is :too_uncertain(radius)
    and radius.value.is_near(1.0, radius.uncertainty + 0.001)
}

test "the bore is within the radius that two rings of three give, 19 times in 20" {
  set_time_limit(120s)
  var rng = random.new(1), hits = 0
  for _ in 0..100 {
    points = shaken(twisted_rings(3, 20.0, 0.0), 0.001, edit rng)
    radius = fit_cylinder(points, Options { point_noise: 0.001 }).shape.radius.even_if_flagged()
    hits += Int(radius.value.is_near(12.5, radius.uncertainty))
  }

  expect hits >= 90
}
