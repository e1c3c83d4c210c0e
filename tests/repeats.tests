// A point that's given again isn't a second measurement, but still gets its own deviation.

import formfit { BadInput, NoFit, Options, fit_circle, fit_cylinder, fit_ellipse, fit_line }
import formfit { simplest_curve }
import vectors { vec2, vec3 }
import ./samples { V2 }

test "closing an outline of three points doesn't pin its radius" {
  closed = [vec2(10.01, 0.0), vec2(-5.0, 8.67), vec2(-4.99, -8.65), vec2(10.01, 0.0)]
  fit = fit_circle(closed)
  expect fit.shape.radius is :too_uncertain(radius)
    and radius.value.is_near(10.0015, 1e-4)
    and radius.uncertainty == F64.infinity()
  expect fit.deviations.size == 4
  expect fit_circle(closed, Options { point_noise: 0.01 }).shape.radius is :pinned(radius)
    and radius.value.is_near(10.0015, 1e-4)
    and radius.uncertainty.is_near(0.0113, 1e-4)
}

test "four points get the same circle when they're closed, or traced four times" {
  once: List<V2> = [vec2(10.01, 0.0), vec2(0.0, 9.99), vec2(-10.01, 0.0), vec2(0.0, -9.99)]
  points = each(once, once + [vec2(10.01, -0.0)], once + once + once + once)
  fit = fit_circle(points)
  expect fit.shape.center.value.length() < 1e-4
  expect fit.shape.radius is :pinned(radius)
    and radius.value.is_near(10.0, 1e-4)
    and radius.uncertainty.is_near(0.127, 1e-3)
  expect fit.deviations.size == points.size
  for i, deviation in fit.deviations {
    expect deviation.is_near(if i % 2 == 0 { 0.01 } else { -0.01 }, 1e-4)
  }
}

test "closing each ring of a bore doesn't pin the wrong radius, or silence a hint" {
  points = [
    vec3(12.498, -0.001, 0.0),
    vec3(-0.002, 12.5, 0.0),
    vec3(-12.5, 0.001, 0.002),
    vec3(-0.001, -12.5, 0.0),
    vec3(12.498, -0.001, 0.0),
    vec3(12.496, 0.001, 19.998),
    vec3(-0.001, 12.499, 20.0),
    vec3(-12.499, 0.001, 19.999),
    vec3(0.001, -12.499, 19.999),
    vec3(12.496, 0.001, 19.998),
  ]
  unhinted = fit_cylinder(points)
  expect unhinted.shape.radius is :too_uncertain(radius)
    and radius.value.is_near(13.345, 1e-4)
    and radius.uncertainty >= 0.845
  hinted = fit_cylinder(points, Options { axis_hint: vec3(0.0, 0.0, 1.0) })
  expect hinted.shape.radius is :pinned(radius)
    and radius.value.is_near(12.4989, 1e-4)
    and radius.uncertainty.is_near(0.0016, 1e-4)
  expect unhinted.deviations.size == 10 and hinted.deviations.size == 10
}

test "repeats don't pull a line, but are numbered and count in the root mean square" {
  (left, middle, right) = (vec2(0.0, 0.0), vec2(5.0, 0.03), vec2(10.0, 0.0))
  points = [left, left, middle, middle, right, middle, middle]
  fit = fit_line(points)
  expect fit.shape.point.y.is_near(0.01, 1e-12) and fit.shape.direction.value.y.abs() < 1e-12
  expect fit.deviations.size == 7
  for i, deviation in [-0.01, -0.01, 0.02, 0.02, -0.01, 0.02, 0.02] {
    expect fit.deviations[i].is_near(deviation, 1e-12)
  }

  expect fit.highest.index == 2 and fit.rms_deviation().is_near(0.0165, 1e-4)
  expect simplest_curve(points, 0.021, [:line]).chosen is not none
  expect simplest_curve(points, 0.019, [:line]).chosen is none
}

test "too few different points are refused as too few, unless they're all in one place" {
  closed = [vec2(10.0, 0.0), vec2(0.0, 6.0), vec2(-10.0, 0.0), vec2(0.0, -6.0), vec2(10.0, 0.0)]
  expect fit_ellipse(closed) fails NoFit.too_few_points(5)
  spot = vec2(1.0, 1.0)
  expect fit_line([spot, spot, spot]) fails NoFit.coincident
  expect fit_circle([spot, spot, vec2(1.0, F64(1.0).nextafter(2.0))]) fails NoFit.coincident
  expect fit_ellipse([spot, spot, spot]) fails NoFit.too_few_points(5)
}

test "a bad point is numbered as it was given, after repeats" {
  expect fit_line([vec2(0.0, 0.0), vec2(0.0, 0.0), vec2(F64.nan(), 1.0)]) fails BadInput.point(2)
}
