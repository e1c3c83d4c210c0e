import formfit { NoFit, fit_circle }
import math { tau }
import random
import vectors { vec2 }
import ./helpers/checks { is_about_95_percent }
import ./helpers/point_makers { V2, arc, heading, shaken_2d, uniform }

fn cost(points: [V2], center: V2, radius: F64) -> F64 {
  points.sum(point => ((point - center).length() - radius).powi(2))
}

// From "Least-squares fitting of circles and ellipses" (1994), where algebraic fits are far off.
test "the circle of Gander, Golub and Strebel" {
  points = [
    vec2(1.0, 7.0),
    vec2(2.0, 6.0),
    vec2(5.0, 8.0),
    vec2(7.0, 7.0),
    vec2(9.0, 5.0),
    vec2(3.0, 7.0),
  ]
  circle = fit_circle(points).shape
  expect (circle.center.value - vec2(4.7398, 2.9835)).length() < 1e-4
  expect circle.radius.even_if_flagged().value.is_near(4.7142, 1e-4)
}

test "a three-lobed bore has its lobes as deviations, positive outside" {
  points = List.filled_by(
    12,
    i => heading(tau * F64(i) / 12.0) * (10.0 + 0.02 * (tau * F64(i) / 4.0).cos()),
  )
  fit = fit_circle(points)
  expect fit.shape.radius.even_if_flagged().value.is_near(10.0, 1e-9)
    and fit.form_error().is_near(0.04, 1e-9)
  for i in 0..12 {
    expect fit.deviations[i].is_near([0.02, 0.0, -0.02, 0.0][i % 4], 1e-9)
  }
}

test "an exact arc of a circle is recovered, however short" (seed: u32) {
  var rng = random.new(seed)
  center = vec2(rng.normal(), rng.normal()) * 50.0
  circle =
    fit_circle(arc(center, 20.0, uniform(edit rng, 0.0, tau), each(1.0, 90.0, 300.0), 6)).shape
  expect (circle.center.value - center).length() < 1e-7
    and circle.radius.even_if_flagged().value.is_near(20.0, 1e-7)
}

test "no nearby circle fits noisy points better, and nor does the true one" (seed: u32) {
  var rng = random.new(seed)
  exact = arc(
    vec2(3.0, 4.0),
    5.0,
    uniform(edit rng, 0.0, tau),
    uniform(edit rng, 10.0, 350.0),
    each(7, 400),
  )
  points = shaken_2d(exact, 0.05, edit rng)
  circle = fit_circle(points).shape
  least = cost(points, circle.center.value, circle.radius.even_if_flagged().value)
  expect least <= cost(points, vec2(3.0, 4.0), 5.0)
  for _ in 0..10 {
    center = circle.center.value + vec2(rng.normal(), rng.normal()) * 1e-4
    expect least
      <= cost(points, center, circle.radius.even_if_flagged().value + rng.normal() * 1e-4)
  }
}

// Chernov's example. The centered circle, which symmetry suggests, has a cost of 0.8.
test "a point at the very center doesn't trap the search" {
  points = [vec2(1.0, 0.0), vec2(-1.0, 0.0), vec2(0.0, 1.0), vec2(0.0, -1.0), vec2(0.0, 0.0)]
  circle = fit_circle(points).shape
  expect cost(points, circle.center.value, circle.radius.even_if_flagged().value)
    .is_near(0.5889, 1e-4)
}

test "points that don't bend have no circle" {
  expect fit_circle([vec2(0.1, 0.2), vec2(0.2, 0.4), vec2(0.3, 0.6)]) fails NoFit.collinear
  zigzag = [vec2(-3.0, 0.0), vec2(-1.0, 0.1), vec2(1.0, -0.1), vec2(3.0, 0.0)]
  expect fit_circle(zigzag) fails NoFit.no_curvature
}

test "a circle's uncertainties hold 19 times in 20" {
  var rng = random.new(3), radii = 0, xs = 0, ys = 0
  exact = arc(vec2(3.0, 4.0), 5.0, 0.3, 80.0, 7)
  for _ in 0..400 {
    circle = fit_circle(shaken_2d(exact, 0.002, edit rng)).shape
    radii += Int(
      circle.radius.even_if_flagged().value
        .is_near(5.0, circle.radius.even_if_flagged().uncertainty)
    )
    xs += Int(circle.center.value.x.is_near(3.0, circle.center.uncertainty.x))
    ys += Int(circle.center.value.y.is_near(4.0, circle.center.uncertainty.y))
  }

  expect [radii, xs, ys].all(is_about_95_percent)
}
