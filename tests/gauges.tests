import formfit { NoFit, NoGauge, Options, circle_plug, circle_ring, cylinder_plug, cylinder_ring }
import formfit { fit_circle, fit_sphere, sphere_plug, sphere_ring }
import math { pi }
import random
import vectors { vec2, vec3 }
import ./helpers/checks { are_near, is_pinned_at, is_pinned_within }
import ./helpers/point_makers {
  Pose, V3, arc, cap, cylindrical, heading, log_uniform, rings, shaken, shaken_2d, sleeve, uniform,
  z_axis,
}
import ./helpers/worked_examples {
  dented_circle, lobed_bore, short_arc, squashed_ball, staggered_bore, tapered_bore,
}

test "a dented circle's plug and ring each have their own center, however often it's given" {
  points = List.filled(each(1, 2), dented_circle()).flat_map(once => once)
  (plug, ring) = (circle_plug(points), circle_ring(points))
  expect is_pinned_at(plug.shape.radius, 9.9792) and is_pinned_at(ring.shape.radius, 10.006)
  expect are_near([plug.shape.center.x, plug.shape.center.y], [-0.0208, -0.0208])
  expect are_near([ring.shape.center.x, ring.shape.center.y], [0.003, -0.006])
  expect ring.lowest.index == 4 and ring.lowest.deviation.is_near(-0.053, 1e-4)
  expect plug.deviations.size == points.size and ring.deviations.size == points.size
  expect plug.deviation_of(plug.shape.center).is_near(-9.9792, 1e-4)
}

test "a squashed ball's plug touches its nearest points, and its ring its farthest" {
  expect is_pinned_at(sphere_plug(squashed_ball()).shape.radius, 4.99)
  expect is_pinned_at(sphere_ring(squashed_ball()).shape.radius, 5.01)
}

test "a lobed bore's gauges are about its true axis" {
  (plug, ring) = (cylinder_plug(lobed_bore()).shape, cylinder_ring(lobed_bore()).shape)
  expect is_pinned_at(plug.radius, 12.496) and is_pinned_at(ring.radius, 12.504)
  for gauge in [plug, ring] {
    expect (gauge.axis - z_axis).length() < 1e-4 and gauge.center.xy().length() < 1e-4
  }
}

test "a tapered bore's gauges follow the hint, though a larger plug lies across the bore" {
  options = Options { point_noise: 0.002, axis_hint: z_axis }
  plug = cylinder_plug(tapered_bore(), options).shape
  ring = cylinder_ring(tapered_bore(), options).shape
  expect is_pinned_at(plug.radius, 12.5) and is_pinned_at(ring.radius, 12.51)
  expect (plug.axis - z_axis).length() < 0.001 and (ring.axis - z_axis).length() < 0.001

  // The ring is balanced on the z axis, and shrinks as it tilts either way.
  expect ring.radius.even_if_flagged() < 12.51 - 1e-6
  expect cylinder_plug(tapered_bore(), Options { point_noise: 0.002 }).shape.radius
    is :too_uncertain(_)
}

test "a short arc has no gauges, and points that have no fit are refused for that" {
  expect circle_plug(short_arc()) fails NoGauge.not_hemmed_in
  expect circle_ring(short_arc()) fails NoGauge.not_hemmed_in
  straight = [vec2(0.0, 0.0), vec2(1.0, 1.0), vec2(2.0, 2.0)]
  expect circle_plug(straight) fails NoFit.collinear
  expect circle_ring(straight) fails NoFit.collinear
}

test "a bore whose axis could tilt away from all the points has no gauges" {
  expect cylinder_plug(staggered_bore()) fails NoGauge.not_hemmed_in
  expect cylinder_ring(staggered_bore()) fails NoGauge.not_hemmed_in
}

test "just half a shape has no gauges, and a little more has" (seed: u32) {
  var rng = random.new(seed)
  (pose, from) = (Pose.random(edit rng), rng.normal())
  degrees = each(180.0, 180.001)
  half = arc(pose.origin.xy(), 5.0, from, degrees, 7)
  dome = cap(pose, 5.0, degrees, 12, edit rng)
  trough = List
    .filled_by(15, i => cylindrical(5.0, degrees * F64(i % 5) / 4.0, F64(i / 5 * 4)))
    .map(point => pose.at(point.x, point.y, point.z))
  if degrees == 180.0 {
    expect circle_plug(half) fails NoGauge.not_hemmed_in
    expect sphere_plug(dome) fails NoGauge.not_hemmed_in
    expect cylinder_plug(trough) fails NoGauge.not_hemmed_in
  } else {
    expect is_pinned_at(circle_plug(half).shape.radius, 5.0)
    expect is_pinned_at(sphere_plug(dome).shape.radius, 5.0)
    expect is_pinned_at(cylinder_plug(trough).shape.radius, 5.0)
  }
}

test "a circle or a sphere has a ring just when its coverage is over 180°" (seed: u32) {
  var rng = random.new(seed)
  (degrees, count) = (uniform(edit rng, 160.0, 200.0), rng.between(5, 400))
  flat = shaken_2d(arc(vec2(3.0, 4.0), 5.0, rng.normal(), degrees, count), 0.05, edit rng)
  if fit_circle(flat).shape.coverage.angle > pi {
    expect circle_ring(flat).highest.deviation == 0.0
  } else {
    expect circle_ring(flat) fails NoGauge.not_hemmed_in
  }

  dome = shaken(cap(Pose.random(edit rng), 5.0, degrees, count, edit rng), 0.05, edit rng)
  if fit_sphere(dome).shape.coverage.angle > pi {
    expect sphere_ring(dome).highest.deviation == 0.0
  } else {
    expect sphere_ring(dome) fails NoGauge.not_hemmed_in
  }
}

test "one point opposite a dense arc hems it in" {
  points = arc(vec2(0.0, 0.0), 5.0, 0.0, 170.0, 5000) + [heading(4.6) * 5.0]
  expect is_pinned_at(circle_plug(points).shape.radius, 5.0)
}

test "a single ring doesn't hem a cylinder in" {
  expect cylinder_ring(rings(Pose.upright(), 4.0, [0.0], 12)) fails NoGauge.not_hemmed_in
}

test "a ring with only an arc above it doesn't hem a cylinder in" {
  above = [0.0, 40.0, 80.0, 120.0].map(degrees => cylindrical(4.0, degrees, 9.0))
  expect cylinder_plug(rings(Pose.upright(), 4.0, [0.0], 12) + above) fails NoGauge.not_hemmed_in
}

// The dent pushes the plug toward the opening, whose sides are too far apart to stop it.
test "a plug that would slip out through a gap is refused, and the ring isn't" {
  count = each(9, 901)
  var points = arc(vec2(0.0, 0.0), 10.0, 0.0, 190.0, count)
  points[count / 2] *= 0.9
  expect circle_plug(points) fails NoGauge.slips_out
  expect circle_ring(points).shape.radius.even_if_flagged().is_near(10.0, 1e-9)

  var trough =
    [0.0, 10.0, 20.0].flat_map(height => points.map(point => vec3(point.x, point.y, height)))
  expect cylinder_plug(trough) fails NoGauge.slips_out

  points[count / 2] *= 1.1
  expect circle_plug(points).shape.radius.even_if_flagged().is_near(9.99, 0.02)
}

// Three rings of six, on a shaft that widens by 0.02.
fn tapered_shaft(length: F64) -> List<V3> {
  List.filled_by(18, i => {
    share = F64(i / 6) / 2.0
    cylindrical(12.5 + 0.01 * share, F64(i % 6 * 60), length * share)
  })
}

// Seen from the side, six points would pass through a ring of 10.8.
test "a ring that would tip over and lie across a short shaft is refused, unless it's flagged" {
  expect cylinder_ring(tapered_shaft(10.0)).shape.axis.z > 0.9999
  expect cylinder_ring(tapered_shaft(0.2)) fails NoGauge.tips_over
  expect cylinder_plug(tapered_shaft(0.2)).shape.axis.z > 0.9999

  doubtful = Options { max_relative_uncertainty: 0.0 }
  expect cylinder_ring(tapered_shaft(0.2), doubtful).shape.radius is :too_uncertain(_)
}

test "a plug that would swing across as it grows has slipped out" {
  cells = [
    (0, 3, -2),
    (-2, 2, 1),
    (2, 3, -3),
    (-1, -1, 1),
    (-2, -1, 0),
    (3, -2, 1),
    (3, -2, -3),
    (1, -2, -2),
  ]
  expect cylinder_plug(
    cells.map(((x, y, up)) => vec3(F64(x), F64(y), F64(up)))
  ) fails NoGauge.slips_out
}

// A ring of 11.2 holds these points, if it tilts by 44°.
test "a good shaft's ring that tilts until it's too small is refused, and its plug isn't" {
  shaft = [
    vec3(-1.28, -12.441, 9.371),
    vec3(-3.857, -11.885, 8.342),
    vec3(12.433, -1.32, 8.886),
    vec3(-10.893, 6.135, 16.878),
    vec3(10.825, 6.244, 12.304),
    vec3(1.895, -12.352, 14.158),
    vec3(0.292, 12.505, 3.622),
    vec3(11.918, 3.785, 0.714),
    vec3(10.455, -6.855, 3.293),
  ]
  plug = cylinder_plug(shaft)
  expect is_pinned_at(plug.shape.radius, 12.4991)
  expect plug.least_squares.shape.radius is :pinned(radius)
    and are_near([radius.value, plug.least_squares.form_error()], [12.5009, 0.012])
  expect cylinder_ring(shaft) fails NoGauge.tips_over
}

// A plug of 12.78 fits among these points, if it tilts by 36°.
test "a good bore's plug that tilts until it's too large is refused, and its ring isn't" {
  bore = [
    vec3(-11.922, 3.738, 6.606),
    vec3(11.938, -3.709, 19.729),
    vec3(7.715, -9.837, 1.758),
    vec3(-7.548, 9.979, 3.21),
    vec3(-10.653, -6.546, 8.772),
    vec3(-5.859, -11.034, 0.649),
    vec3(-8.99, 8.688, 15.798),
    vec3(5.168, -11.372, 12.316),
    vec3(-7.864, -9.718, 9.631),
  ]
  expect is_pinned_at(cylinder_ring(bore).shape.radius, 12.5063)
  expect cylinder_plug(bore) fails NoGauge.slips_out
}

test "a good part's gauges are its true size or are refused, however few its points" {
  set_time_limit(120s)
  var rng = random.new(1), sized = 0
  for _ in 0..600 {
    exact = sleeve(Pose.random(edit rng), 12.5, uniform(edit rng, 3.0, 20.0), 360.0, 9, edit rng)
    points = shaken(exact, 0.005, edit rng)
    for is_ring in [true, false] {
      gauge = (if is_ring {
        cylinder_ring(points)
      } else {
        cylinder_plug(points)
      }) catch NoGauge(_) {
        continue
      }

      if gauge.shape.radius is :pinned(radius) {
        sized += 1
        expect radius.is_near(12.5, 0.05)
      }
    }
  }

  expect sized > 400
}

// Its form error is only rounding, and is often less than the rounding of its gauges' radii.
test "a perfect part has both gauges, whatever its size and wherever it lies" (seed: u32) {
  set_time_limit(120s)
  var rng = random.new(seed)
  size = log_uniform(edit rng, 0.001, 1000.0)
  length = size * log_uniform(edit rng, 0.01, 100.0)
  var pose = if rng.below(2) == 0 { Pose.upright() } else { Pose.random(edit rng) }
  pose.origin *= size * log_uniform(edit rng, 1e-4, 1e4)
  points = rings(pose, size, [0.0, 0.4 * length, length], rng.between(5, 12))
  for gauge in [cylinder_plug(points), cylinder_ring(points)] {
    expect is_pinned_at(gauge.shape.radius, size)
  }
}

fn in_hundredths(points: [(Int, Int, Int)]) -> List<V3> {
  points.map(((x, y, up)) => vec3(F64(x), F64(y), F64(up)) / 100.0)
}

test "a ring may gain 0.99 of the form error, and not 1.03 unless the fit is flagged" {
  kept = cylinder_ring(in_hundredths([
    (-1044, -684, 87),
    (-453, 1167, 40),
    (-1163, 473, 472),
    (-250, 1220, 382),
    (-1204, -345, 163),
    (-1034, -716, 265),
    (-967, 787, 12),
    (1084, 625, 422),
    (95, -1248, 393),
  ]))
  expect is_pinned_at(kept.shape.radius, 12.5223 - 0.9944 * kept.least_squares.form_error())

  shaft = in_hundredths([
    (-54, -1245, 189),
    (1148, -480, 138),
    (-345, 1202, 477),
    (-954, 810, 432),
    (-721, 1022, 292),
    (1137, 521, 298),
    (-178, 1244, 85),
    (-1235, 174, 208),
    (-118, -1255, 347),
  ])
  expect cylinder_ring(shaft) fails NoGauge.tips_over

  flagged = cylinder_ring(shaft, Options { max_relative_uncertainty: 0.0 })
  expect flagged.shape.radius is :too_uncertain(radius)
    and radius.is_near(12.5054 - 1.0306 * flagged.least_squares.form_error(), 1e-4)
}

// The ring would gain 0.19 on the least-squares radius, so only the limit of 45° refuses it.
test "a ring that would tip over is refused, even if it's within the form error" {
  points = [(12.5, 0.0), (13.0, 2.0)].flat_map(((radius, height)) => {
    List.filled_by(12, i => cylindrical(radius, F64(30 * i), height))
  })

  plug = cylinder_plug(points)
  expect is_pinned_within(plug.least_squares.shape.radius, 12.75, 0.1231)
  expect plug.least_squares.form_error().is_near(0.5, 1e-4)
  expect is_pinned_at(plug.shape.radius, 12.5)
  expect cylinder_ring(points) fails NoGauge.tips_over

  flagged = cylinder_ring(points, Options { max_relative_uncertainty: 0.0 }).shape
  expect flagged.radius is :too_uncertain(radius) and radius.is_near(12.557, 1e-4)
  expect flagged.axis.z.abs() < 1e-4
}
