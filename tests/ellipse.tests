import formfit { NoFit, Options, fit_circle, fit_ellipse }
import math { pi, tau }
import random
import vectors { vec2 }
import ./helpers/checks { is_about_95_percent }
import ./helpers/point_makers { elliptic_arc, heading, shaken_2d, uniform }

// From "Least-squares fitting of circles and ellipses" (1994).
test "the ellipse of Gander, Golub and Strebel" {
  points = [(1, 7), (2, 6), (5, 8), (7, 7), (9, 5), (3, 7), (6, 2), (8, 4)].map(
    ((x, y)) => vec2(F64(x), F64(y))
  )
  fit = fit_ellipse(points)
  expect (fit.shape.center.value - vec2(2.6996, 3.8160)).length() < 1e-4
  expect fit.shape.semi_major.even_if_flagged().value.is_near(6.5187, 1e-4)
  expect fit.shape.semi_minor.even_if_flagged().value.is_near(3.0319, 1e-4)
}

// Nine points that are this flat only pin it if their noise is given.
test "an exact arc of an ellipse is recovered, from a circle to a sliver" (seed: u32) {
  var rng = random.new(seed)
  b = each(10.0, 6.0, 0.01)
  ellipse = fit_ellipse(
    elliptic_arc(10.0, b, 2.0, uniform(edit rng, 0.0, tau), each(100.0, 320.0), 9),
    Options { point_noise: 1e-12 },
  ).shape
  expect ellipse.semi_major is :pinned(major) and major.value.is_near(10.0, 1e-6)
  expect ellipse.semi_minor is :pinned(minor) and minor.value.is_near(b, 1e-6)
  expect (ellipse.center.value - vec2(3.0, 4.0)).length() < 1e-6
  if b < 10.0 {
    expect (ellipse.major_axis.value - heading(2.0)).length() < 1e-6
  }
}

test "coverage is a share of the perimeter, and an arc under 90° is flagged" {
  expect fit_ellipse(elliptic_arc(10.0, 3.0, 1.0, 0.3, 180.0, 20)).shape.coverage.fraction
    .is_near(0.5, 1e-5)
  tip = fit_ellipse(elliptic_arc(10.0, 0.001, 1.0, -pi / 6.0, 60.0, 20)).shape
  expect tip.coverage.angle.to_degrees().is_near(60.0, 1e-4)
  expect tip.coverage.fraction.is_near((1.0 - (pi / 6.0).cos()) / 2.0, 1e-5)
  expect tip.semi_major is :arc_too_short(_) and tip.semi_minor is :arc_too_short(_)
}

type OpenCurve = parabola | hyperbola | both_branches | parallel_lines | crossed_lines

test "points on an open curve get a closed ellipse, and it's flagged" {
  curve = each(OpenCurve.all)
  points = List.filled_by(20, i => {
    x = F64(i / 2) - 4.5 + 0.25 * F64(i % 2)
    side = if i % 2 == 0 { 1.0 } else { -1.0 }
    vec2(x, match curve {
      :parabola => x * x
      :hyperbola => x.hypot(1.0)
      :both_branches => side * x.hypot(1.0)
      :parallel_lines => side
      :crossed_lines => side * x
    })
  })

  fit = fit_ellipse(points)
  expect fit.shape.semi_major is not :pinned(_) and fit.shape.semi_minor is not :pinned(_)
  expect fit.deviation_of(fit.shape.center.value) < 0.0
  for i in 0..8 {
    expect fit.deviation_of(heading(F64(i) * tau / 8.0) * 1e7) > 0.0
  }

  if curve is :parabola | :parallel_lines { expect fit.max_deviation() < 1e-3 }
}

test "points along a line have no ellipse, and their noise isn't taken for one" {
  var rng = random.new(1)
  line = List.filled_by(200, i => heading(1.0) * F64(i))
  expect fit_ellipse(line) fails NoFit.collinear
  expect fit_ellipse(shaken_2d(line, 0.01, edit rng)).shape.semi_minor is not :pinned(_)
}

test "noisy points are fitted no worse than by the true ellipse or by any circle" (seed: u32) {
  var rng = random.new(seed)
  exact = elliptic_arc(
    10.0,
    uniform(edit rng, 2.0, 10.0),
    1.0,
    uniform(edit rng, 0.0, tau),
    uniform(edit rng, 20.0, 340.0),
    15,
  )
  points = shaken_2d(exact, 0.02, edit rng)
  truth = fit_ellipse(exact)
  found = fit_ellipse(points).rms_deviation()
  expect found <= (points.sum(point => truth.deviation_of(point).powi(2)) / 15.0).sqrt()
  expect found <= fit_circle(points).rms_deviation()
}

test "an ellipse's uncertainties hold 19 times in 20" {
  var rng = random.new(2), majors = 0, minors = 0, xs = 0, angles = 0
  exact = elliptic_arc(10.0, 6.0, 0.5, 1.0, 200.0, 12)
  for _ in 0..400 {
    ellipse = fit_ellipse(shaken_2d(exact, 0.002, edit rng)).shape
    (major, minor) = (ellipse.semi_major.even_if_flagged(), ellipse.semi_minor.even_if_flagged())
    majors += Int(major.value.is_near(10.0, major.uncertainty))
    minors += Int(minor.value.is_near(6.0, minor.uncertainty))
    xs += Int(ellipse.center.value.x.is_near(3.0, ellipse.center.uncertainty.x))
    angles += Int(
      ellipse.major_axis.value.cross(heading(0.5)).abs() <= ellipse.major_axis.uncertainty
    )
  }

  expect [majors, minors, xs, angles].all(is_about_95_percent)
}

// The proof that the semi-axes are scaled unchanged doesn't reach these sizes.
test "the smallest and the largest ellipses keep their semi-axes" {
  scale = each(1e-99, 1e98)
  thin = fit_ellipse(elliptic_arc(10.0, 1e-6, 0.0, 0.0, 330.0, 12).map(point => point * scale))
  expect (thin.shape.semi_minor.even_if_flagged().value / scale).is_near(1e-6, 1e-9)

  parabola = List.filled_by(9, i => vec2(F64(i - 4), F64(i - 4).powi(2)) * scale)
  long = fit_ellipse(parabola)
  expect long.shape.semi_major.even_if_flagged().value / scale > 1e5
  expect long.max_deviation() / scale < 1e-3
}

test "a part that's round to within its noise isn't said to be oval in any direction" {
  ellipse = fit_ellipse([
    vec2(9.99, 0.0),
    vec2(7.08, 7.07),
    vec2(0.0, 10.01),
    vec2(-7.09, 7.08),
    vec2(-10.0, 0.0),
    vec2(-7.06, -7.06),
    vec2(-0.01, -10.01),
    vec2(7.06, -7.08),
  ]).shape
  expect ellipse.semi_major is :pinned(major)
    and major.value.is_near(10.0126, 1e-4)
    and major.uncertainty.is_near(0.0179, 1e-4)
  expect ellipse.semi_minor is :pinned(minor)
    and minor.value.is_near(9.992, 1e-4)
    and minor.uncertainty.is_near(0.0178, 1e-4)
  expect ellipse.major_axis.uncertainty == F64.infinity()
}

test "a part that's plainly oval keeps its direction" {
  ellipse = fit_ellipse([
    vec2(10.01, 0.0),
    vec2(7.07, 6.94),
    vec2(0.0, 9.79),
    vec2(-7.08, 6.93),
    vec2(-10.0, 0.0),
    vec2(-7.06, -6.93),
    vec2(0.0, -9.81),
    vec2(7.07, -6.92),
  ]).shape
  expect ellipse.semi_major.even_if_flagged().value.is_near(10.0035, 1e-4)
  expect ellipse.semi_minor.even_if_flagged().value.is_near(9.7985, 1e-4)
  expect ellipse.major_axis.uncertainty.is_near(0.094, 1e-3)
}

test "the major axis has a bound just if the semi-axes' intervals are apart" (seed: u32) {
  var rng = random.new(seed)
  exact = elliptic_arc(10.0, uniform(edit rng, 9.96, 10.0), 0.5, 0.0, 350.0, rng.between(6, 40))
  unit = each(0.001, 1000.0)
  ellipse = fit_ellipse(shaken_2d(exact, 0.01, edit rng).map(point => point * unit)).shape
  (major, minor) = (ellipse.semi_major.even_if_flagged(), ellipse.semi_minor.even_if_flagged())
  expect ellipse.major_axis.uncertainty.is_finite()
    == (major.value - major.uncertainty > minor.value + minor.uncertainty)
}
