import formfit {
  BadInput, Options, Radius, fit_circle, fit_cylinder, fit_ellipse, fit_line, fit_plane, fit_sphere,
}
import math { tau }
import random
import vectors { vec2 }
import ./helpers/point_makers {
  Pose, arc, cap, elliptic_arc, log_uniform, shaken_2d, sleeve, uniform,
}

const center = vec2(3.0, 4.0)

test "coverage is the arc that was probed, wherever it starts and in any order" (seed: u32) {
  var rng = random.new(seed)
  degrees = uniform(edit rng, 5.0, 340.0)
  var points = arc(center, 5.0, uniform(edit rng, 0.0, tau), degrees, 40)
  rng.shuffle(edit points)
  coverage = fit_circle(points).shape.coverage
  expect coverage.angle.to_degrees().is_near(degrees, 1e-6)
  expect coverage.fraction.is_near(degrees / 360.0, 1e-8)
}

test "an arc under 30° is flagged, even if its points are exact" {
  expect fit_circle(arc(center, 5.0, 1.0, 29.9, 20)).shape.radius is :arc_too_short(_)
  expect fit_circle(arc(center, 5.0, 1.0, 30.1, 20)).shape.radius is :pinned(_)
}

test "an ellipse's arc has to reach 90°" {
  degrees = each(89.9, 90.1)
  ellipse = fit_ellipse(elliptic_arc(10.0, 6.0, 1.0, 0.3, degrees, 20)).shape
  for radius in [ellipse.semi_major, ellipse.semi_minor] {
    expect if degrees < 90.0 { radius is :arc_too_short(_) } else { radius is :pinned(_) }
  }
}

type RoundShape = circle | ellipse | sphere | cylinder

// Fits exact points, but gives a noise of their distance from flat divided by `bend`.
fn radius_with_bend(shape: RoundShape, bend: F64) -> Radius {
  var rng = random.new(1)
  if shape is :circle | :ellipse {
    points = elliptic_arc(5.0, if shape is :circle { 5.0 } else { 4.0 }, 0.0, 0.0, 350.0, 300)
    options = with_noise(fit_line(points).rms_deviation() / bend)
    if shape is :circle { return fit_circle(points, options).shape.radius }
    return fit_ellipse(points, options).shape.semi_minor
  }

  pose = Pose.random(edit rng)
  points = if shape is :sphere {
    cap(pose, 5.0, 120.0, 300, edit rng)
  } else {
    sleeve(pose, 5.0, 20.0, 120.0, 300, edit rng)
  }

  options = with_noise(fit_plane(points).rms_deviation() / bend)
  if shape is :sphere { return fit_sphere(points, options).shape.radius }
  fit_cylinder(points, options).shape.radius
}

fn with_noise(point_noise: F64) -> Options {
  Options { point_noise, max_relative_uncertainty: 1.0 }
}

test "a radius is flagged if the points bend by less than 3 times their noise" {
  shape = each(RoundShape.all)
  expect radius_with_bend(shape, 2.99) is :too_uncertain(_)
  expect radius_with_bend(shape, 3.01) is :pinned(_)
}

test "the caller can change the limits on a radius's arc and on its uncertainty" {
  points = arc(center, 5.0, 1.0, 10.0, 20)
  expect fit_circle(points, Options { min_arc: 0.1 }).shape.radius is :pinned(_)
  expect fit_circle(points, Options { min_arc: 0.1, max_relative_uncertainty: 0.0 }).shape.radius
    is :too_uncertain(_)
  expect fit_circle(points, Options { min_arc: F64.nan() }) fails BadInput.option("min_arc")
}

test "two clusters don't pin a radius, however far apart" {
  var rng = random.new(1)
  ends = arc(center, 5.0, 0.0, 0.1, 5) + arc(center, 5.0, 1.0, 0.1, 5)
  expect fit_circle(shaken_2d(ends, 0.002, edit rng)).shape.radius is not :pinned(_)
}

test "three points pin a radius only if their noise is known" {
  points = arc(center, 5.0, 0.0, 240.0, 3)
  expect fit_circle(points).shape.radius is :too_uncertain(_)
  expect fit_circle(points, Options { point_noise: 0.001 }).shape.radius is :pinned(_)
}

test "a circle through a blob of noise is flagged" {
  var rng = random.new(1)
  blob = shaken_2d(List.filled(2000, center), 1.0, edit rng)
  expect fit_circle(blob).shape.radius is :too_uncertain(_)
}

test "a radius that isn't flagged is never far off" {
  var rng = random.new(4), pinned = 0
  for _ in 0..500 {
    exact = arc(center, 5.0, 0.0, uniform(edit rng, 1.0, 12.0).powi(2), rng.between(6, 40))
    fit = fit_circle(shaken_2d(exact, log_uniform(edit rng, 1e-4, 1.0), edit rng))
    if fit.shape.radius is :pinned(radius) {
      pinned += 1
      expect radius.value.is_near(5.0, 0.5)
    }
  }

  expect 100 < pinned < 400
}

// Some of these fit an ellipse a tenth of the true size, and their scatter alone would pin it to
// 2%.
test "a short noisy arc isn't taken for half of a thin ellipse" {
  var rng = random.new(5), hooked = 0
  for _ in 0..300 {
    points = shaken_2d(arc(center, 5.0, 0.0, 20.0, 8), 0.008, edit rng)
    ellipse = fit_ellipse(points).shape
    hooked += Int(ellipse.coverage.angle > tau / 4.0)
    expect ellipse.semi_major is not :pinned(_) and ellipse.semi_minor is not :pinned(_)
  }

  expect hooked > 30
}
