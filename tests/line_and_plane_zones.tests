import formfit { NoFit, fit_line, line_zone, plane_zone }
import random
import vectors { Vec3, vec2, vec3 }
import ./helpers/checks { are_near, points_as_reported }
import ./helpers/point_makers { Pose, V2, V3, heading, log_uniform }
import ./helpers/slow_models { is_one_line, range_of }

test "an edge that rises at one end is straighter than least squares says" {
  points = [vec2(0.0, 0.0), vec2(10.0, 0.0), vec2(20.0, 0.0), vec2(30.0, 0.0), vec2(40.0, 0.02)]
  zone = line_zone(points)
  expect are_near([zone.width, zone.least_squares.form_error()], [0.015, 0.016])
  expect are_near(zone.deviations, [0.0075, 0.0025, -0.0025, -0.0075, 0.0075])
  expect zone.lowest.index == 3 and zone.least_squares.deviations == fit_line(points).deviations
  expect zone.meets(0.0076) and not zone.meets(0.0074)
  expect zone.deviation_of(vec2(20.0, 1.0)).is_near(0.9975, 1e-6)
}

test "a plate with a raised corner is flatter than least squares says" {
  points = List.filled_by(9, i => {
    vec3(F64(i / 3 * 50), F64(i % 3 * 50), if i == 8 { 0.012 } else { 0.0 })
  })

  zone = plane_zone(points)
  expect are_near([zone.width, zone.least_squares.form_error()], [0.009, 0.010])
  expect zone.deviations[8].is_near(0.0045, 1e-6)
}

// One side of the narrowest zone passes through two of the points.
fn least_straightness(points: [V2]) -> F64 {
  ways = points.flat_map(a => points.filter_map(b => (b - a).normalize()))
  ways.map(way => range_of(points.map(point => way.cross(point)))).min() else panic("two differ")
}

// The narrowest zone is parallel to two lines that each join two of the points.
fn least_flatness(points: [V3]) -> F64 {
  var chords = List<V3>(), least = F64.infinity()
  for i, a in points { chords += points[..i].map(b => b - a) }
  for i, first in chords {
    for normal in chords[..i].filter_map(second => first.cross(second).normalize()) {
      least = min(least, range_of(points.map(point => normal.dot(point))))
    }
  }

  least
}

test "a good edge's zone is the narrowest of all" (seed: u32) {
  var rng = random.new(seed)
  (turn, error) = (heading(rng.normal()), log_uniform(edit rng, 1e-9, 0.01))
  points = List.filled_by(rng.between(3, 50), i => vec2(F64(i), error * rng.normal()).rotate(turn))
  zone = line_zone(points)
  expect zone.width.is_near(least_straightness(points), 1e-12)
  expect points_as_reported(Vec3.of(zone.shape.direction, 0.0))
}

test "a good plate's zone is the narrowest of all, even if it's a thin strip" (seed: u32) {
  var rng = random.new(seed)
  pose = Pose.random(edit rng)
  breadth = log_uniform(edit rng, 1e-4, 1.0)
  points = List.filled_by(rng.between(4, 12), i => {
    vec3(F64(i / 2), breadth * (F64(i % 2) + 0.5 * rng.float()), 0.001 * breadth * rng.normal())
  })

  tilted = points.map(point => pose.at(point.x, point.y, point.z))
  if is_one_line(points) {
    expect plane_zone(tilted) fails NoFit.collinear
    return
  }

  // The brute force gets the points level, since a tilted strip would cost it too many digits.
  zone = plane_zone(tilted)
  expect zone.width.is_near(least_flatness(points), 1e-12)
  expect points_as_reported(zone.shape.normal)
}

// Least squares lies along a diagonal, where the zone is at its widest and has no slope.
test "a zone doesn't stay balanced on two corners" {
  diamond = [vec2(2.0, 0.0), vec2(0.0, 1.0), vec2(-2.0, 0.0), vec2(0.0, -1.0)]
  expect line_zone(diamond).width.is_near(least_straightness(diamond), 1e-12)
  solid =
    diamond.map(point => vec3(point.x, point.y, 0.0)) + [vec3(0.0, 0.0, 0.5), vec3(0.0, 0.0, -0.5)]
  expect plane_zone(solid).width.is_near(least_flatness(solid), 1e-12)
}

test "near a diagonal, a zone can point the other way from least squares, and so can its signs" {
  points = [
    vec2(0.0, 0.0),
    vec2(10.0, -9.95),
    vec2(20.0, -19.99),
    vec2(30.0, -29.99),
    vec2(40.0, -39.99),
  ]
  fit = fit_line(points)
  expect are_near([fit.shape.direction.value.x, fit.shape.direction.value.y], [-0.707, 0.7072])
  expect fit.deviations[1].is_near(-0.0226, 1e-4)

  zone = line_zone(points)
  expect are_near([zone.shape.direction.x, zone.shape.direction.y], [0.7072, -0.707])
  expect are_near([zone.width, zone.deviations[1]], [0.0336, 0.0168])
}

test "points that have no line or plane have no zone" {
  expect line_zone([vec2(1.0, 2.0)]) fails NoFit.too_few_points(2)
  expect plane_zone(List.filled_by(5, i => vec3(F64(i), 0.0, 0.0))) fails NoFit.collinear
}
