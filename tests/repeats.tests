// A point that's given again isn't a second measurement, but still gets its own deviation.

import formfit { BadInput, NoFit, Options, fit_circle, fit_cylinder, fit_ellipse, fit_line }
import formfit { CurveKind, Fit, Shape, SurfaceKind, fit_curve, fit_plane, fit_surface }
import formfit { simplest_curve, simplest_surface }
import random { Rng }
import vectors { vec2, vec3 }
import ./helpers/point_makers { Pose, V2, V3, rings, shaken, sleeve, z_axis }
import ./helpers/slow_models { each_once }

test "closing an outline of three points doesn't pin its radius" {
  closed = [vec2(10.01, 0.0), vec2(-5.0, 8.67), vec2(-4.99, -8.65), vec2(10.01, 0.0)]
  fit = fit_circle(closed)
  expect fit.shape.radius is :too_uncertain(radius)
    and radius.value.is_near(10.0015, 1e-4)
    and radius.uncertainty == F64.infinity()
  expect fit.deviations.size == 4
  expect fit_circle(closed, Options { point_noise: 0.01 }).shape.radius is :pinned(radius)
    and radius.value.is_near(10.0015, 1e-4)
    and radius.uncertainty.is_near(0.0113, 1e-4)
}

test "four points get the same circle when they're closed, or traced four times" {
  once: List<V2> = [vec2(10.01, 0.0), vec2(0.0, 9.99), vec2(-10.01, 0.0), vec2(0.0, -9.99)]
  points = each(once, once + [vec2(10.01, -0.0)], once + once + once + once)
  fit = fit_circle(points)
  expect fit.shape.center.value.length() < 1e-4
  expect fit.shape.radius is :pinned(radius)
    and radius.value.is_near(10.0, 1e-4)
    and radius.uncertainty.is_near(0.127, 1e-3)
  expect fit.deviations.size == points.size
  for i, deviation in fit.deviations {
    expect deviation.is_near(if i % 2 == 0 { 0.01 } else { -0.01 }, 1e-4)
  }
}

test "closing each ring of a bore doesn't pin the wrong radius, or silence a hint" {
  points = [
    vec3(12.498, -0.001, 0.0),
    vec3(-0.002, 12.5, 0.0),
    vec3(-12.5, 0.001, 0.002),
    vec3(-0.001, -12.5, 0.0),
    vec3(12.498, -0.001, 0.0),
    vec3(12.496, 0.001, 19.998),
    vec3(-0.001, 12.499, 20.0),
    vec3(-12.499, 0.001, 19.999),
    vec3(0.001, -12.499, 19.999),
    vec3(12.496, 0.001, 19.998),
  ]
  unhinted = fit_cylinder(points)
  expect unhinted.shape.radius is :too_uncertain(radius)
    and radius.value.is_near(13.345, 1e-4)
    and radius.uncertainty >= 0.845
  hinted = fit_cylinder(points, Options { axis_hint: z_axis })
  expect hinted.shape.radius is :pinned(radius)
    and radius.value.is_near(12.4989, 1e-4)
    and radius.uncertainty.is_near(0.0016, 1e-4)
  expect unhinted.deviations.size == 10 and hinted.deviations.size == 10
}

test "repeats don't pull a line, but are numbered and count in the root mean square" {
  (left, middle, right) = (vec2(0.0, 0.0), vec2(5.0, 0.03), vec2(10.0, 0.0))
  points = [left, left, middle, middle, right, middle, middle]
  fit = fit_line(points)
  expect fit.shape.point.y.is_near(0.01, 1e-12) and fit.shape.direction.value.y.abs() < 1e-12
  expect fit.deviations.size == 7
  for i, deviation in [-0.01, -0.01, 0.02, 0.02, -0.01, 0.02, 0.02] {
    expect fit.deviations[i].is_near(deviation, 1e-12)
  }

  expect fit.highest.index == 2 and fit.rms_deviation().is_near(0.0165, 1e-4)
  expect simplest_curve(points, 0.021, [:line]).chosen is not none
  expect simplest_curve(points, 0.019, [:line]).chosen is none
}

test "too few different points are refused as too few, unless they're all in one place" {
  closed = [vec2(10.0, 0.0), vec2(0.0, 6.0), vec2(-10.0, 0.0), vec2(0.0, -6.0), vec2(10.0, 0.0)]
  expect fit_ellipse(closed) fails NoFit.too_few_points(5)
  spot = vec2(1.0, 1.0)
  expect fit_line([spot, spot, spot]) fails NoFit.coincident
  expect fit_circle([spot, spot, vec2(1.0, F64(1.0).nextafter(2.0))]) fails NoFit.coincident
  expect fit_ellipse([spot, spot, spot]) fails NoFit.too_few_points(5)
}

test "a bad point is numbered as it was given, after repeats" {
  expect fit_line([vec2(0.0, 0.0), vec2(0.0, 0.0), vec2(F64.nan(), 1.0)]) fails BadInput.point(2)
}

// Gives some of the points again, each anywhere after its first place and with its zeros negated.
fn with_repeats(points: [V3], edit rng: Rng) -> List<V3> {
  var given = copy points
  for _ in 0..rng.between(1, 2 * points.size) {
    at = rng.below(given.size)
    again = given[at].map(x => if x == 0.0 { -x } else { x })
    given.insert(rng.between(at + 1, given.size), again)
  }

  given
}

// The fit has just this shape, and measures each of the given points against it.
fn is_fit_of<S: Shape + Equal>(fit: Fit<S>, shape: S, given: [S.Point]) -> Bool {
  fit.shape == shape and fit.deviations == given.map(point => shape.deviation(point))
}

fn expect_surfaces_ignore_repeats(given: [V3], options: Options) {
  once = each_once(given)
  for kind in SurfaceKind.all {
    expected = fit_surface(once, kind, options) catch NoFit(why) {
      expect fit_surface(given, kind, options) fails NoFit(also)
        and also == if once.size == 1 and given.size >= kind.parameters { :coincident } else { why }
      continue
    }

    expect is_fit_of(fit_surface(given, kind, options), expected.shape, given)
  }

  expect simplest_surface(given, 0.05, [:plane, :sphere], options).chosen?.shape
    == simplest_surface(once, 0.05, [:plane, :sphere], options).chosen?.shape
}

fn expect_curves_ignore_repeats(given: [V2], options: Options) {
  once = each_once(given)
  for kind in CurveKind.all {
    expected = fit_curve(once, kind, options) catch NoFit(why) {
      expect fit_curve(given, kind, options) fails NoFit(also)
        and also == if once.size == 1 and given.size >= kind.parameters { :coincident } else { why }
      continue
    }

    expect is_fit_of(fit_curve(given, kind, options), expected.shape, given)
  }

  expect simplest_curve(given, 0.05, [:line, :circle], options).chosen?.shape
    == simplest_curve(once, 0.05, [:line, :circle], options).chosen?.shape
}

type Probing = few | two_rings | scan | grid | mirrored

fn points_from(probing: Probing, edit rng: Rng) -> List<V3> {
  pose = Pose.random(edit rng)
  cells = List.filled_by(rng.between(1, 12), _ => {
    vec3(F64(rng.between(-3, 3)), F64(rng.between(-3, 3)), F64(rng.between(-1, 1)))
  })

  match probing {
    :few => shaken(sleeve(pose, 5.0, 9.0, 300.0, rng.between(2, 10), edit rng), 0.01, edit rng)
    :two_rings => shaken(rings(pose, 12.5, [0.0, 20.0], 4), 0.001, edit rng)
    :scan => shaken(sleeve(pose, 5.0, 1.0, 300.0, rng.between(280, 320), edit rng), 0.01, edit rng)
    :grid => cells

    // These put the center exactly on an axis, where the sign of a zero can matter.
    :mirrored => cells.first_items(4).flat_map(cell => [cell, cell * vec3(1.0, -1.0, 1.0)].list())
  }
}

test "giving points again changes nothing about any shape, and each gets its deviation" (
  seed: u32,
) {
  set_time_limit(120s)
  var rng = random.new(seed)
  given = with_repeats(points_from(Probing.all[rng.below(Probing.all.size)], edit rng), edit rng)
  options = Options {
    point_noise: if rng.below(2) == 0 { 0.0 } else { 0.01 },
    axis_hint: if rng.below(2) == 0 { none } else { z_axis },
  }

  expect_surfaces_ignore_repeats(given, options)
  expect_curves_ignore_repeats(given.map(point => point.xy()), options)
}

test "points that differ at all, in any one coordinate, are different" {
  corners: List<V3> = [vec3(0.0, 0.0, 0.0), vec3(4.0, 0.0, 1.0), vec3(1.0, 3.0, 2.0)]
  way = each(vec3(1.0, 0.0, 0.0), vec3(0.0, 1.0, 0.0), vec3(0.0, 0.0, 1.0))
  beside = each(way * F64(0.0).nextafter(1.0), corners[2] + way * corners[2] * F64.epsilon())
  expect fit_plane(corners + [beside]).shape.offset_uncertainty.is_finite()
}

// Seen from a center whose y is 0, a point on its left is at pi, but at -pi if its own y is -0.
test "a repeat with -0 for 0 doesn't change the coverage at all" {
  points = [(5, 3), (5, -3), (3, 3), (3, -3), (4, 1), (4, -1), (-3, 0)].map(
    ((x, y)) => vec2(F64(x), F64(y))
  )
  expect fit_circle(points + [vec2(-3.0, -0.0)]).shape == fit_circle(points).shape

  oval = [(0, 3), (0, -3), (-1, 1), (-1, -1), (1, 1), (1, -1)].map(((x, y)) => vec2(F64(x), F64(y)))
  expect fit_ellipse(oval + [vec2(-0.0, 3.0), vec2(-0.0, -3.0)]).shape == fit_ellipse(oval).shape
}
