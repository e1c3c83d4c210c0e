import formfit { NoFit, fit_cylinder }
import random
import vectors { vec2, vec3 }
import ./helpers/checks { is_about_95_percent }
import ./helpers/point_makers { Pose, arc, heading, log_uniform, rings, shaken, sleeve, uniform }
import ./helpers/slow_models { is_one_line }

test "a washer, a bore and a rod are recovered exactly, whole or in part" {
  var rng = random.new(1)
  pose = Pose.random(edit rng)
  points = sleeve(pose, 4.0, each(0.2, 8.0, 400.0, 4000.0), each(10.0, 100.0, 360.0), 15, edit rng)
  if is_one_line(points) {
    expect fit_cylinder(points) fails NoFit.collinear
    return
  }

  cylinder = fit_cylinder(points).shape
  expect cylinder.radius.even_if_flagged().value.is_near(4.0, 1e-6)
  expect cylinder.axis.value.cross(pose.z).length() < 1e-7
  expect (cylinder.center.value - pose.origin).cross(pose.z).length() < 1e-6
}

test "a bore's length, coverage and middle are reported, and a burr is its lowest point" {
  var rng = random.new(2)
  pose = Pose.random(edit rng)
  var points = rings(pose, 4.0, [0.0, 5.0, 10.0], 12)
  points[12] = pose.at(3.99, 0.0, 5.0)
  fit = fit_cylinder(points)
  expect fit.shape.length.is_near(10.0, 1e-6) and fit.shape.radius is :pinned(_)
  expect fit.shape.coverage.angle.to_degrees().is_near(330.0, 0.1)
  expect (fit.shape.center.value - pose.at(0.0, 0.0, 5.0)).length() < 0.001
  expect fit.lowest.index == 12 and -0.01 < fit.lowest.deviation < -0.009
}

test "the search never ends on a worse cylinder than the true one" (seed: u32) {
  set_time_limit(120s)
  var rng = random.new(seed)
  pose = Pose.random(edit rng)
  length = log_uniform(edit rng, 0.1, 100.0)
  exact = sleeve(pose, 1.0, length, uniform(edit rng, 10.0, 360.0), rng.between(7, 30), edit rng)
  points = shaken(exact, 1e-4, edit rng)
  true_cost = points.sum(point => ((point - pose.origin).cross(pose.z).length() - 1.0).powi(2))
  expect fit_cylinder(points).deviations.sum(deviation => deviation * deviation) <= true_cost
}

test "a narrow strip is flagged, however long, and so is a single ring" {
  var rng = random.new(3)
  pose = Pose.random(edit rng)
  expect fit_cylinder(sleeve(pose, 4.0, 100.0, 20.0, 30, edit rng)).shape.radius
    is :arc_too_short(_)
  ring = shaken(rings(pose, 4.0, [0.0], 30), each(0.0, 0.001), edit rng)
  expect fit_cylinder(ring).shape.radius is :too_uncertain(_)
}

test "points along a line have no cylinder, and their noise isn't taken for a wire" {
  var rng = random.new(4)
  pose = Pose.random(edit rng)
  line = List.filled_by(200, i => pose.at(0.0, 0.0, F64(i)))
  expect fit_cylinder(line) fails NoFit.collinear
  expect fit_cylinder(shaken(line, 0.01, edit rng)) fails NoFit.collinear
  expect fit_cylinder(shaken(line, 0.1, edit rng)).shape.radius is :too_uncertain(_)
}

test "a cylinder's uncertainties hold 19 times in 20" {
  set_time_limit(120s)
  var rng = random.new(5), radii = 0, axes = 0, xs = 0
  pose = Pose.random(edit rng)
  exact = sleeve(pose, 5.0, 12.0, 100.0, 14, edit rng)
  middle = pose.at(0.0, 0.0, exact.sum(point => (point - pose.origin).dot(pose.z)) / 14.0)
  for _ in 0..400 {
    cylinder = fit_cylinder(shaken(exact, 0.001, edit rng)).shape
    radius = cylinder.radius.even_if_flagged()
    radii += Int(radius.value.is_near(5.0, radius.uncertainty))
    axes += Int(cylinder.axis.value.cross(pose.z).length() <= cylinder.axis.uncertainty)
    xs += Int(cylinder.center.value.x.is_near(middle.x, cylinder.center.uncertainty.x))
  }

  expect is_about_95_percent(radii) and is_about_95_percent(xs)

  // One angle bounds the tilt in two directions, so it may hold more often.
  expect 367 <= axes < 400
}

// The center's height is that of the axis's point nearest the centroid, which moves as the axis
// tilts, and so isn't exact.
test "the height of an upright half bore's center holds 19 times in 20" {
  set_time_limit(120s)
  var rng = random.new(8), heights = 0
  exact = sleeve(Pose.upright(), 5.0, 12.0, 180.0, 14, edit rng)
  for _ in 0..400 {
    points = shaken(exact, 0.001, edit rng)
    height = fit_cylinder(points).shape.center.z()
    heights += Int(height.value.is_near(points.sum(point => point.z) / 14.0, height.uncertainty))
  }

  expect is_about_95_percent(heights)
}

test "the axis points so that its largest component is positive" {
  var rng = random.new(each(0..10))
  axis = fit_cylinder(rings(Pose.random(edit rng), 4.0, [0.0, 5.0, 10.0], 7)).shape.axis.value
  expect axis.component(axis.dominant_axis()) > 0.0
}

test "a shaft that's probed along half a turn of a spiral gets its own radius" {
  count = each(9, 30, 400)
  points = List.filled_by(count, i => {
    share = F64(i) / F64(count)
    around = heading(3.1 * share) * 5.0
    vec3(around.x, around.y, 100.0 * share)
  })

  expect fit_cylinder(points).shape.radius is :pinned(radius) and radius.value.is_near(5.0, 1e-6)
}

test "an exact ring that lies level gets its flagged cylinder" {
  ring = [(5, 0), (3, 4), (0, 5), (-4, 3), (-5, 0), (-3, -4), (4, -3)].map(
    ((x, y)) => vec3(F64(x), F64(y), 2.0)
  )
  expect fit_cylinder(ring).shape.radius is :too_uncertain(radius)
    and radius.value.is_near(5.0, 1e-6)
}

test "an exact section through a bore gets a cylinder, however it lies" (seed: u32) {
  set_time_limit(120s)
  var rng = random.new(seed)
  pose = if each(true, false) { Pose.random(edit rng) } else { Pose.upright() }
  stretch = if rng.below(2) == 0 { 1.0 } else { uniform(edit rng, 1.0, 3.0) }
  section = arc(vec2(0.0, 0.0), 4.0, rng.normal(), 300.0, rng.between(5, 20))
  fit = fit_cylinder(section.map(flat => pose.at(stretch * flat.x, flat.y, 0.0)))
  expect fit.max_deviation() < 1e-9
  expect fit.shape.radius is :too_uncertain(radius) and radius.value.is_near(4.0, 1e-6)
}

test "points that fill a plane have no cylinder, however they lie" (seed: u32) {
  set_time_limit(120s)
  var rng = random.new(seed)
  pose = if each(true, false) { Pose.random(edit rng) } else { Pose.upright() }
  plate = List.filled_by(rng.between(9, 20), _ => pose.at(rng.normal(), rng.normal(), 0.0))
  expect fit_cylinder(plate) fails NoFit.no_curvature
}
