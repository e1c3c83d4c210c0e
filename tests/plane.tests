import formfit { NoFit, fit_circle, fit_plane }
import random
import vectors { vec3 }
import ./helpers/checks { is_about_95_percent }
import ./helpers/point_makers { Pose, shaken, z_axis }

test "a twisted plate has two high corners and two low ones" {
  fit = fit_plane([
    vec3(0.0, 0.0, 5.01),
    vec3(8.0, 0.0, 4.99),
    vec3(8.0, 3.0, 5.01),
    vec3(0.0, 3.0, 4.99),
  ])
  expect (fit.shape.normal.value - z_axis).length() < 1e-12
  expect fit.shape.length.is_near(8.0, 1e-12) and fit.shape.width.is_near(3.0, 1e-12)
  for i, deviation in [0.01, -0.01, 0.01, -0.01] {
    expect fit.deviations[i].is_near(deviation, 1e-12)
  }
}

test "a plane is found in any pose, and its points flatten and lift back" (seed: u32) {
  var rng = random.new(seed)
  pose = Pose.random(edit rng)
  points = List.filled_by(8, _ => pose.at(rng.normal(), rng.normal(), 0.0))
  fit = fit_plane(points)
  expect fit.shape.normal.value.cross(pose.z).length() < 1e-11 and fit.max_deviation() < 1e-12
  for point in points {
    expect (fit.shape.lift(fit.shape.flatten(point)) - point).length() < 1e-12
  }
}

test "a ring that's probed in space is flattened, fitted as a circle and lifted back" {
  ring = [
    vec3(6.0, 2.0, 3.0),
    vec3(4.0, 5.2, 0.6),
    vec3(1.0, 6.0, 0.0),
    vec3(-4.0, 2.0, 3.0),
    vec3(1.0, -2.0, 6.0),
  ]
  plane = fit_plane(ring).shape
  expect (plane.normal.value - vec3(0.0, 0.6, 0.8)).length() < 1e-4

  circle = fit_circle(ring.map(point => plane.flatten(point))).shape
  expect circle.radius is :pinned(radius) and radius.value.is_near(5.0, 1e-4)
  expect circle.coverage.angle.to_degrees().is_near(270.0, 1e-4)
  expect (plane.lift(circle.center.value) - vec3(1.0, 2.0, 3.0)).length() < 1e-4
}

test "points along a line have no plane" (seed: u32) {
  var rng = random.new(seed)
  pose = Pose.random(edit rng)
  expect fit_plane(List.filled_by(9, i => pose.at(F64(i), 0.0, 0.0))) fails NoFit.collinear
}

test "a plane's uncertainties hold 19 times in 20" {
  var rng = random.new(2), offsets = 0, tilts = 0
  pose = Pose.random(edit rng)
  exact = List.filled_by(10, i => pose.at(F64(i), F64(i % 3), 0.0))
  for _ in 0..400 {
    plane = fit_plane(shaken(exact, 0.01, edit rng)).shape
    offsets += Int(pose.z.dot(plane.point - pose.origin).abs() <= plane.offset_uncertainty)
    tilts += Int(pose.z.cross(plane.normal.value).length() <= plane.normal.uncertainty)
  }

  expect is_about_95_percent(offsets) and is_about_95_percent(tilts)
}
