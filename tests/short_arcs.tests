import formfit { BadInput, Options, fit_circle, fit_ellipse }
import math { tau }
import random
import vectors { vec2 }
import ./samples { arc, shaken_2d, uniform }

const center = vec2(3.0, 4.0)

test "coverage is the arc that was probed, wherever it starts and in any order" (seed: u32) {
  var rng = random.new(seed)
  degrees = uniform(edit rng, 5.0, 340.0)
  var points = arc(center, 5.0, uniform(edit rng, 0.0, tau), degrees, 40)
  rng.shuffle(edit points)
  coverage = fit_circle(points).shape.coverage
  expect coverage.angle.to_degrees().is_near(degrees, 1e-6)
  expect coverage.fraction.is_near(degrees / 360.0, 1e-8)
}

test "an arc under 30° is flagged, even if its points are exact" {
  expect fit_circle(arc(center, 5.0, 1.0, 29.9, 20)).shape.radius is :arc_too_short(_)
  expect fit_circle(arc(center, 5.0, 1.0, 30.1, 20)).shape.radius is :pinned(_)
}

test "the caller can change both limits" {
  points = arc(center, 5.0, 1.0, 10.0, 20)
  expect fit_circle(points, Options { min_arc: 0.1 }).shape.radius is :pinned(_)
  expect fit_circle(points, Options { min_arc: 0.1, max_relative_uncertainty: 0.0 }).shape.radius
    is :too_uncertain(_)
  expect fit_circle(points, Options { min_arc: F64.nan() }) fails BadInput.option("min_arc")
}

test "two clusters don't pin a radius, however far apart" {
  var rng = random.new(1)
  ends = arc(center, 5.0, 0.0, 0.1, 5) + arc(center, 5.0, 1.0, 0.1, 5)
  expect fit_circle(shaken_2d(ends, 0.002, edit rng)).shape.radius is not :pinned(_)
}

test "three points pin a radius only if their noise is known" {
  points = arc(center, 5.0, 0.0, 240.0, 3)
  expect fit_circle(points).shape.radius is :too_uncertain(_)
  expect fit_circle(points, Options { point_noise: 0.001 }).shape.radius is :pinned(_)
}

test "a circle through a blob of noise is flagged" {
  var rng = random.new(1)
  blob = shaken_2d(List.filled(2000, center), 1.0, edit rng)
  expect fit_circle(blob).shape.radius is :too_uncertain(_)
}

test "a radius that isn't flagged is never far off" {
  var rng = random.new(4), pinned = 0
  for _ in 0..500 {
    exact = arc(center, 5.0, 0.0, uniform(edit rng, 1.0, 12.0).powi(2), rng.between(6, 40))
    fit = fit_circle(shaken_2d(exact, F64(10.0).pow(uniform(edit rng, -4.0, 0.0)), edit rng))
    if fit.shape.radius is :pinned(radius) {
      pinned += 1
      expect radius.value.is_near(5.0, 0.5)
    }
  }

  expect 100 < pinned < 400
}

// Some of these used to be pinned as ellipses a tenth of the true size, and within 2%.
test "a short noisy arc isn't taken for half of a thin ellipse" {
  var rng = random.new(5), hooked = 0
  for _ in 0..300 {
    points = shaken_2d(arc(center, 5.0, 0.0, 20.0, 8), 0.008, edit rng)
    ellipse = fit_ellipse(points).shape
    hooked += Int(ellipse.coverage.angle > tau / 4.0)
    expect ellipse.semi_major is not :pinned(_) and ellipse.semi_minor is not :pinned(_)
  }

  expect hooked > 30
}
