// Points that several cylinders fit about equally well, and the hint that picks among those.

import formfit { BadInput, Cylinder, Estimate, Fit, NoFit, Options, fit_cylinder, simplest_surface }
import math { pi, tau }
import random { Rng }
import vectors { vec3 }
import ./helpers/known_cylinders { Part, angle_to, crossing, reaches }
import ./helpers/point_makers { Pose, V3, heading, rings, shaken, sleeve, uniform, z_axis }
import ./helpers/slow_models { is_one_line }
import ./helpers/worked_examples { tapered_bore }

// Common patterns of probing lie on several cylinders, and the uncertainties reach them all.

// Three probings of a bore of radius 12.5 about the z axis.
const rings_of_three: List<V3> = [
  vec3(12.5, 0.001, 0.001),
  vec3(-6.25, 10.825, 0.002),
  vec3(-6.249, -10.824, 0.003),
  vec3(12.502, 0.0, 20.0),
  vec3(-6.249, 10.828, 19.999),
  vec3(-6.252, -10.826, 20.0),
]

const rings_of_four: List<V3> = [
  vec3(12.501, 0.001, 0.0),
  vec3(-0.001, 12.502, -0.001),
  vec3(-12.502, -0.001, 0.0),
  vec3(-0.001, -12.501, -0.001),
  vec3(12.499, 0.0, 19.999),
  vec3(-0.002, 12.5, 20.0),
  vec3(-12.5, 0.0, 19.999),
  vec3(0.001, -12.502, 19.999),
]

const staggered_rings: List<V3> = [
  vec3(12.501, 0.0, 0.0),
  vec3(0.0, 12.499, 0.0),
  vec3(-12.5, 0.0, 0.0),
  vec3(0.0, -12.501, 0.0),
  vec3(8.839, 8.839, 20.0),
  vec3(-8.838, 8.839, 20.0),
  vec3(-8.839, -8.84, 20.0),
  vec3(8.839, -8.838, 20.0),
]

const across_bore = vec3(1.0, 0.0, 0.0)

// The axis of one of the other cylinders that two rings of four lie on.
const diagonal = vec3(1.0, 1.0, 0.0)

// Two rings in a bore of radius 12.5 about the z axis, with the second turned by `twist`.
fn twisted_rings(per_ring: Size, length: F64, twist: F64) -> List<V3> {
  List.filled_by(2 * per_ring, i => {
    ring = F64(i / per_ring)
    around = heading(tau * F64(i) / F64(per_ring) + ring * twist) * 12.5
    vec3(around.x, around.y, ring * length)
  })
}

test "two rings of three are flagged, in millimetres or metres" {
  unit = each(1.0, 1000.0)
  cylinder = fit_cylinder(rings_of_three.map(point => point / unit)).shape
  expect cylinder.radius is :too_uncertain(radius)
    and (radius.value * unit).is_near(13.7066, 1e-4)
    and radius.uncertainty * unit >= 1.2
  expect cylinder.axis.uncertainty >= 1.5
}

test "two rings of four are flagged" {
  expect fit_cylinder(rings_of_four).shape.radius is :too_uncertain(radius)
    and radius.value.is_near(13.3466, 1e-4)
    and radius.uncertainty >= 0.84
}

test "the simplest surface for two rings of three is the flagged cylinder" {
  expect simplest_surface(rings_of_three, 0.01, [:plane, :cylinder]).chosen is some(fit)
    and fit.shape is :cylinder(cylinder)
    and cylinder.radius is :too_uncertain(_)
    and cylinder == fit_cylinder(rings_of_three).shape
}

test "the bore is within the radius that two rings of three give, 19 times in 20" {
  set_time_limit(120s)
  var rng = random.new(1), hits = 0
  for _ in 0..100 {
    points = shaken(twisted_rings(3, 20.0, 0.0), 0.001, edit rng)
    radius = fit_cylinder(points, Options { point_noise: 0.001 }).shape.radius.even_if_flagged()
    hits += Int(radius.value.is_near(12.5, radius.uncertainty))
  }

  expect hits >= 90
}

test "two sparse rings lie on several cylinders, so the uncertainties reach the true one" (
  seed: u32,
) {
  var rng = random.new(seed)
  pose = Pose.random(edit rng)
  points = shaken(rings(pose, 4.0, [0.0, 12.0], each(3, 4)), 0.001, edit rng)
  cylinder = fit_cylinder(points, Options { point_noise: 0.001 }).shape
  expect cylinder.radius is :too_uncertain(radius)
    and radius.value.is_near(4.0, radius.uncertainty + 0.01)
  expect cylinder.axis.uncertainty > 1.0
}

test "probing the same eight places many times doesn't pin a bore" {
  var rng = random.new(6)
  once = rings(Pose.random(edit rng), 4.0, [0.0, 12.0], 4)
  points = shaken(List.filled_by(800, i => once[i % 8]), each(0.0, 1e-12, 0.001), edit rng)
  expect fit_cylinder(points).shape.radius is :too_uncertain(_)
}

test "if points suit two cylinders, both are reached, and a hint picks either" (seed: u32) {
  set_time_limit(120s)
  var rng = random.new(seed)
  (narrow, wide, exact) = crossing(each(5..=8), edit rng)

  // This is the worst luck: the noise leaves the points exactly on one of the two.
  lucky = if rng.below(2) == 0 { narrow } else { wide }
  points = shaken(exact, 1e-5 * narrow.radius, edit rng).map(point => lucky.nearest(point))
  unhinted = fit_cylinder(points).shape
  expect unhinted.radius is not :pinned(_)
  for part in [narrow, wide] {
    hinted = fit_cylinder(points, Options { axis_hint: part.pose.z }).shape
    expect reaches(unhinted, part, points) and reaches(hinted, part, points)
    expect angle_to(hinted, part.pose.z) < 0.25
  }
}

// A hint gives the intervals that would hold if that cylinder were known to be the part.
test "with no hint, each interval holds the one that a hint would give" (seed: u32) {
  set_time_limit(120s)
  var rng = random.new(seed)
  (narrow, wide, exact) = crossing(rng.between(5, 20), edit rng)
  point_noise = 1e-4 * narrow.radius
  points = shaken(exact, point_noise, edit rng)
  outer = fit_cylinder(points, Options { point_noise }).shape
  for part in [narrow, wide] {
    inner = fit_cylinder(points, Options { point_noise, axis_hint: part.pose.z }).shape

    // If the hint left several, its interval is also widened on the side where there are none.
    if inner.axis.uncertainty > 0.01 { continue }
    expect holds(outer.radius.even_if_flagged(), inner.radius.even_if_flagged())
    expect holds(outer.center.x(), inner.center.x())
      and holds(outer.center.y(), inner.center.y())
      and holds(outer.center.z(), inner.center.z())
    expect holds(
      Estimate { value: 0.0, uncertainty: outer.axis.uncertainty },
      Estimate { value: angle_to(outer, inner.axis.value), uncertainty: inner.axis.uncertainty },
    )
  }
}

fn holds(outer: Estimate, inner: Estimate) -> Bool {
  (inner.value - outer.value).abs() + inner.uncertainty <= outer.uncertainty * (1.0 + 1e-9)
}

// How much worse another cylinder can fit, and still count as fitting about equally well.

// Puts a 5 by 5 by 5 grid of step 0.002 in place of each point.
fn blurred(points: [V3]) -> List<V3> {
  steps = List.filled_by(125, i => vec3(F64(i % 5 - 2), F64(i / 5 % 5 - 2), F64(i / 25 - 2)))
  points.flat_map(point => steps.map(step => point + step * 0.002))
}

test "a bore that's tapered by a few times the noise is still reached, and a hint picks it" {
  points = tapered_bore(12.51)
  expect fit_cylinder(points, Options { point_noise: 0.002 }).shape.radius is :too_uncertain(radius)
    and radius.value.is_near(13.3487, 1e-4)
    and radius.uncertainty >= 0.85
  hinted = fit_cylinder(points, Options { point_noise: 0.002, axis_hint: z_axis })
  expect hinted.shape.radius is :pinned(radius) and radius.value.is_near(12.505, 1e-4)
}

test "a thousand scattered points don't rule out a bore that fits a little worse" {
  expect fit_cylinder(blurred(tapered_bore(12.503))).shape.radius is :too_uncertain(radius)
    and radius.value.is_near(13.3471, 1e-4)
    and radius.uncertainty >= 0.845
}

// The best sum of squares is 0, and the bore's is 8 (taper / 2)². That's (5 × 1.96 × 0.002)² at a
// taper of 0.01386.
test "another cylinder counts up to the square of 5 times a point's 95% error" {
  options = Options { point_noise: 0.002 }
  expect fit_cylinder(tapered_bore(12.5138), options).shape.radius is :too_uncertain(_)
  expect fit_cylinder(tapered_bore(12.5139), options).shape.radius is :pinned(_)
}

// The best sum of squares is 0.008, and the bore's is 1000 (taper / 2)² more. The scatter's own
// allowance is 0.00077, so the limit is at a taper of 0.00437.
test "another cylinder counts up to 1.5 times the best sum of squares, plus the noise's share" {
  expect fit_cylinder(blurred(tapered_bore(12.5043))).shape.radius is :too_uncertain(_)
  expect fit_cylinder(blurred(tapered_bore(12.5044))).shape.radius is :pinned(_)
}

// README.md warns of this.
test "a taper that the given noise doesn't cover rules out the bore, even with a hint" {
  points = tapered_bore(12.515)
  options = Options { point_noise: 0.002, axis_hint: z_axis }
  expect fit_cylinder(points, options).shape.radius is :pinned(radius)
    and radius.value.is_near(13.35, 0.005)
  covered = Options { ..options, point_noise: 0.0075 }
  expect fit_cylinder(points, covered).shape.radius is :pinned(radius)
    and radius.value.is_near(12.5075, 1e-4)
}

// The points are exactly on the bore, and about 0.002 off two cylinders that lie across it.
test "a 301st point doesn't pin a bore that its noise leaves open" {
  var rng = random.new(1)
  pose = Pose.random(edit rng)
  points = List.filled_by(each(300, 301), i => {
    ring = F64(i / 4 % 2)
    around = heading(F64(90 * (i % 4)).to_radians() + 0.0005 * ring) * 12.5
    pose.at(around.x, around.y, 20.0 * ring + 1e-12 * F64(i))
  })

  expect fit_cylinder(points, Options { point_noise: 0.05 }).shape.radius is :too_uncertain(radius)
    and radius.uncertainty > 0.8
}

// Eight points or fewer can't show their own noise, so a cylinder that nearly hits them counts too.

// The points are exactly on the bore, and twisting takes them off the cylinders that lie across it.
test "another cylinder counts just if it misses no point by over a thousandth of their span" (
  seed: u32,
) {
  set_time_limit(120s)
  var rng = random.new(seed)
  points = twisted_rings(4, uniform(edit rng, 10.0, 50.0), uniform(edit rng, 0.0, 0.02))
  span =
    points.flat_map(a => points.map(b => (a - b).length())).max() else panic("there are points")

  // With this much noise given, a hint can pick the other cylinder, so its miss can be measured.
  other = fit_cylinder(points, Options { point_noise: 0.1, axis_hint: diagonal })
  expect angle_to(other.shape, diagonal) < 0.1
  hinted = fit_cylinder(points, Options { axis_hint: diagonal }).shape
  unhinted = fit_cylinder(points).shape
  if other.max_deviation() <= span / 1000.0 {
    expect angle_to(hinted, diagonal) < 0.1 and unhinted.axis.uncertainty > 1.5
  } else {
    expect hinted == unhinted and unhinted.radius is :pinned(radius) and radius.uncertainty < 1e-6
  }
}

test "a near miss doesn't count once there's a ninth point, or the noise is given" {
  points = twisted_rings(4, 20.0, 0.002)
  expect fit_cylinder(points).shape.radius is :too_uncertain(_)
  for fit in [
    fit_cylinder(points + [points[0] + z_axis * 1e-9], Options { axis_hint: diagonal }),
    fit_cylinder(points, Options { point_noise: 1e-4, axis_hint: diagonal }),
  ] {
    expect fit.shape.radius is :pinned(radius) and radius.value.is_near(12.5, 1e-6)
  }
}

// Each ring is then so small that it's close to a cylinder whose diameter is the bore's length.
test "staggered rings far apart suit a cylinder across the bore, and a hint rules it out" (
  seed: u32,
) {
  set_time_limit(120s)
  var rng = random.new(seed)
  length = uniform(edit rng, 500.0, 3000.0)
  points = shaken(twisted_rings(4, length, tau / 8.0), 0.001, edit rng)
  expect fit_cylinder(points).shape.radius is :too_uncertain(radius)
    and radius.uncertainty > 0.45 * length
  expect fit_cylinder(points, Options { axis_hint: z_axis }).shape.radius is :pinned(radius)
    and radius.value.is_near(12.5, 0.01)
}

// One start of the search runs out of steps 7% off this rod's radius, near enough to count.
test "a cylinder that isn't the best fit near its own axis doesn't count" {
  rod = [
    vec3(9.14, 8.527, 730.659),
    vec3(-12.467, 0.91, 1071.087),
    vec3(10.802, 6.291, 873.367),
    vec3(-4.341, 11.722, 487.622),
    vec3(-12.083, 3.2, 1018.939),
    vec3(1.787, 12.372, 70.722),
    vec3(-12.5, 0.097, 996.184),
    vec3(7.335, 10.122, 110.228),
  ]
  expect fit_cylinder(rod).shape.radius is :pinned(radius)
    and radius.value.is_near(12.5, 0.002)
    and radius.uncertainty < 0.01
}

// However many points there are, every cylinder that fits them within their noise has to be found.

// The fit reaches the part, both with no hint and with the part's own axis as the hint.
fn finds(part: Part, points: [V3], point_noise: F64) -> Bool {
  unhinted = fit_cylinder(points, Options { point_noise }).shape
  hinted = fit_cylinder(points, Options { point_noise, axis_hint: part.pose.z }).shape
  reaches(unhinted, part, points)
    and reaches(hinted, part, points)
    and angle_to(hinted, part.pose.z) < 0.25
}

test "a cylinder that fits within the given noise is found, though another fits exactly" (
  seed: u32,
) {
  set_time_limit(120s)
  var rng = random.new(seed)
  (narrow, wide, exact) = crossing(rng.between(9, 600), edit rng)
  (lucky, other) = if rng.below(2) == 0 { (narrow, wide) } else { (wide, narrow) }
  points = shaken(exact, 1e-5 * narrow.radius, edit rng).map(point => lucky.nearest(point))
  expect finds(other, points, 1e-4 * narrow.radius)
}

// Five places lie on as many as six cylinders.
test "the part is found however often five places on it are probed" (seed: u32) {
  set_time_limit(120s)
  var rng = random.new(seed)
  part = Part { pose: Pose.random(edit rng), radius: 1.0 }
  places = sleeve(part.pose, 1.0, 3.0, 360.0, 5, edit rng)
  points = shaken(List.filled_by(rng.between(10, 600), i => places[i % 5]), 1e-8, edit rng)
  expect finds(part, points, 1e-8)
}

test "the part is told from its rivals, unless it's so slender that it's a line" (seed: u32) {
  set_time_limit(120s)
  var rng = random.new(seed)
  part = Part { pose: Pose.random(edit rng), radius: 1.0 }
  points = sleeve(part.pose, 1.0, F64(10.0).powi(rng.between(1, 6)), 360.0, 5, edit rng)
  if is_one_line(points) {
    expect fit_cylinder(points) fails NoFit.collinear
  } else {
    expect finds(part, points, 1e-8)
  }
}

// They're on a wire of radius 0.1, and also on one of radius 0.062 whose axis is all but the same.
test "five points on a long wire don't pin the wrong radius" {
  wire = [
    vec3(-0.04145, -0.09101, 489.0),
    vec3(0.0902, -0.04318, 2582.0),
    vec3(0.06198, -0.07847, 2894.0),
    vec3(0.09984, -0.00566, 2714.0),
    vec3(-0.04747, -0.08801, 1707.0),
  ]
  options = Options { point_noise: 1e-5 }
  expect fit_cylinder(wire, options) fails NoFit.collinear

  // This is just wide enough for its length.
  shorter = wire.map(point => vec3(point.x, point.y, point.z / 30.0))
  expect fit_cylinder(shorter, options).shape.radius is :too_uncertain(radius)
    and radius.value.is_near(0.1, radius.uncertainty + 0.001)
}

// They're on a rod of radius 1, and also on one of radius 1.57.
test "five points that are nearly in one plane along a rod don't pin the wrong radius" {
  rod = [
    vec3(-0.991539, 0.12981, 270.0),
    vec3(0.53065, -0.847591, 76.0),
    vec3(-0.995391, 0.0959, 252.0),
    vec3(-0.066181, -0.997808, 4.0),
    vec3(-0.821545, -0.570144, 29.0),
  ]
  expect fit_cylinder(rod, Options { point_noise: 1e-6 }).shape.radius is :too_uncertain(radius)
    and radius.value.is_near(1.0, radius.uncertainty + 0.001)
}

// Which cylinders a hint leaves, and which of those is returned.

test "a hint along the bore pins two rings of three or four, in millimetres or metres" {
  (points, expected) = each((rings_of_three, 12.5006), (rings_of_four, 12.5009))
  unit = each(1.0, 1000.0)
  options = Options { axis_hint: z_axis }
  cylinder = fit_cylinder(points.map(point => point / unit), options).shape
  expect cylinder.radius is :pinned(radius) and (radius.value * unit).is_near(expected, 1e-4)
  expect cylinder.axis.value.cross(z_axis).length() < 0.001
}

test "staggered rings pin the bore, even against a hint" {
  options = each(Options {}, Options { axis_hint: across_bore })
  cylinder = fit_cylinder(staggered_rings, options).shape
  expect cylinder.radius is :pinned(radius)
    and radius.value.is_near(12.5002, 1e-4)
    and radius.uncertainty < 0.001
  expect cylinder.axis.value.cross(z_axis).length() < 0.001
}

test "a hint chooses among the cylinders that two sparse rings lie on" (seed: u32) {
  var rng = random.new(seed)
  pose = Pose.random(edit rng)
  points = shaken(rings(pose, 4.0, [0.0, 12.0], each(3, 4)), 0.001, edit rng)
  options = Options { point_noise: 0.001, axis_hint: pose.x - pose.z * 5.0 }
  cylinder = fit_cylinder(points, options).shape
  expect cylinder.radius is :pinned(radius) and radius.value.is_near(4.0, 0.01)
  expect cylinder.axis.value.cross(pose.z).length() < 0.01 and cylinder.axis.uncertainty < 0.1
}

test "a wrong hint doesn't overrule the points, and a zero hint is refused" {
  var rng = random.new(7)
  pose = Pose.random(edit rng)
  points = shaken(rings(pose, 4.0, [0.0, 6.0, 12.0], 7), 0.001, edit rng)
  expect fit_cylinder(points, Options { axis_hint: pose.x }).shape.axis.value.cross(pose.z).length()
    < 0.01
  expect fit_cylinder(points, Options { axis_hint: vec3(0.0, 0.0, 0.0) }) fails BadInput.axis_hint
}

// Two rings of four lie on a bore about the pose's z axis, and on two cylinders across it. The
// noise here leaves the points exactly on the bore, and a different distance from each of the
// others.
fn two_rings(pose: Pose, edit rng: Rng) -> List<V3> {
  bore = Part { pose, radius: 12.5 }
  shaken(rings(pose, bore.radius, [0.0, 20.0], 4), 0.001, edit rng)
    .map(point => bore.nearest(point))
}

// The axes of the two that lie across the bore.
fn diagonals(pose: Pose) -> List<V3> {
  [pose.x + pose.y, pose.x - pose.y].map(axis => axis.normalize_or_zero())
}

fn is_along(fit: Fit<Cylinder>, axis: V3) -> Bool {
  fit.shape.axis.value.cross(axis).length() < 0.01
}

test "a hint only rules out an axis that's 0.2 farther from it than another" (seed: u32) {
  set_time_limit(120s)
  var rng = random.new(seed)
  pose = Pose.random(edit rng)
  points = two_rings(pose, edit rng)
  across = diagonals(pose)[0]

  // The hint is this much farther from the bore's axis than from `across`.
  lead = each(-0.21, -0.19, 0.19, 0.21)
  lean = heading(pi / 4.0 + lead / 2.0)
  hint = pose.z * lean.x + across * lean.y
  fit = fit_cylinder(points, Options { axis_hint: hint, point_noise: each(0.0, 0.001) })
  if lead.abs() < 0.2 {
    expect is_along(fit, pose.z) and fit.shape.axis.uncertainty > 1.5
    expect fit.shape.radius is :too_uncertain(radius) and radius.uncertainty > 0.8
  } else {
    expect is_along(fit, if lead > 0.0 { across } else { pose.z })
    expect fit.shape.radius is :pinned(_) and fit.shape.axis.uncertainty < 0.01
  }
}

test "a hint that leaves two cylinders gets the better one, which reaches the other" (seed: u32) {
  set_time_limit(120s)
  var rng = random.new(seed)
  pose = Pose.random(edit rng)
  points = two_rings(pose, edit rng)

  // With no noise given these two are near misses, and with it they tie.
  point_noise = each(0.0, 0.001)
  alone =
    diagonals(pose).map(axis => fit_cylinder(points, Options { axis_hint: axis, point_noise }))
  expect is_along(alone[0], diagonals(pose)[0]) and is_along(alone[1], diagonals(pose)[1])
  better = alone.min_by(fit => fit.rms_deviation()) else panic("there are two")
  between = fit_cylinder(points, Options { axis_hint: pose.x, point_noise })
  expect between.deviations == better.deviations and between.shape.axis.uncertainty > 1.5
}

test "a hint's length and sign don't matter" {
  var rng = random.new(1)
  pose = Pose.random(edit rng)
  across = diagonals(pose)[0]
  options = Options { axis_hint: across * each(-1.0, 1e-300, 1e300) }
  expect is_along(fit_cylinder(two_rings(pose, edit rng), options), across)
}
