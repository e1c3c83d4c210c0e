// Clouds that are large enough to be explored through a sample.

import formfit { fit_circle, fit_cylinder, fit_ellipse, fit_sphere }
import random
import vectors { vec2 }
import ./helpers/point_makers { Pose, arc, elliptic_arc, heading, rings, shaken, shaken_2d, sleeve }

test "a dense ring and a few points off it fix a sphere" {
  var rng = random.new(each(1..=4))
  pose = Pose.random(edit rng)
  points = shaken(rings(pose, 4.0, [3.0], 5000) + rings(pose, 3.0, [-4.0], 3), 0.001, edit rng)
  expect fit_sphere(points).shape.radius is :pinned(radius) and radius.value.is_near(5.0, 0.002)
}

test "a dense ring and a few points off it fix a cylinder" {
  var rng = random.new(each(1..=4))
  pose = Pose.random(edit rng)
  points = shaken(rings(pose, 4.0, [0.0], 5000) + rings(pose, 4.0, [9.0], 3), 0.001, edit rng)
  cylinder = fit_cylinder(points).shape
  expect cylinder.radius is :pinned(radius) and radius.value.is_near(4.0, 0.001)
  expect cylinder.axis.value.cross(pose.z).length() < 0.001
}

// A fit of just the sample would be off by about 0.001.
test "every point counts in the final fit, so no tiny shift improves it" {
  var rng = random.new(1)
  points = shaken_2d(elliptic_arc(10.0, 6.0, 1.0, 0.0, 200.0, 5000), 0.01, edit rng)
  fit = fit_ellipse(points)
  expect fit.shape.semi_major is :pinned(major) and major.value.is_near(10.0, 0.002)
  least = fit.deviations.sum(deviation => deviation * deviation)
  for i in 0..6 {
    expect least < points.sum(point => fit.deviation_of(point + heading(F64(i)) * 1e-7).powi(2))
  }
}

test "a dense patch and a few points off it fix a cylinder" {
  var rng = random.new(each(0..40))
  pose = Pose.random(edit rng)
  patch = sleeve(pose, 4.0, 0.08, 1.0, 2000, edit rng)
  points = shaken(patch + sleeve(pose, 4.0, 20.0, 360.0, 6, edit rng), 0.002, edit rng)
  expect fit_cylinder(points).shape.radius.even_if_flagged().value.is_near(4.0, 0.05)
}

test "a dense patch and a few points off it fix a thin ellipse" {
  var rng = random.new(each(0..20))
  patch = elliptic_arc(10.0, 1.0, 1.0, 1.3, 2.0, 1000)
  points = shaken_2d(patch + elliptic_arc(10.0, 1.0, 1.0, 2.5, 220.0, 4), 0.05, edit rng)
  expect fit_ellipse(points).shape.semi_major.even_if_flagged().value.is_near(10.0, 2.0)
}

test "a dense, noisy scan's radius holds 19 times in 20" {
  set_time_limit(120s)
  var rng = random.new(1), hits = 0
  exact = arc(vec2(3.0, 4.0), 10.0, 0.0, 360.0, 10_000)
  for _ in 0..60 {
    radius = fit_circle(shaken_2d(exact, 0.4, edit rng)).shape.radius
    hits += Int(radius is :pinned(estimate) and estimate.value.is_near(10.0, estimate.uncertainty))
  }

  expect hits >= 54
}
