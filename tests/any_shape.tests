// What has to hold for every kind of shape.

import formfit { BadInput, CurveKind, Fit, NoFit, Shape, SurfaceKind, fit_curve, fit_surface }
import formfit { fit_circle, fit_cylinder, fit_ellipse, fit_line, fit_plane, fit_sphere }
import random
import vectors { vec2, vec3 }
import ./helpers/point_makers {
  Cells, Pose, V2, V3, cap, elliptic_arc, heading, on_grid, shaken, shaken_2d, sleeve,
}
import ./helpers/slow_models { each_once }

fn sample_2d(edit rng: random.Rng) -> List<V2> {
  shaken_2d(elliptic_arc(10.0, 8.0, 0.5, 0.0, 150.0, 12), 0.05, edit rng)
}

fn sample_3d(kind: SurfaceKind, edit rng: random.Rng) -> List<V3> {
  pose = Pose.random(edit rng)
  exact = if kind is :cylinder {
    sleeve(pose, 5.0, 9.0, 150.0, 14, edit rng)
  } else {
    cap(pose, 5.0, 90.0, 14, edit rng)
  }

  shaken(exact, 0.02, edit rng)
}

test "a curve's deviations follow its points when they're reversed, moved and rescaled" (
  seed: u32,
) {
  var rng = random.new(seed)
  (kind, scale) = (each(CurveKind.all), each(1e-90, 25.4, 1e90))
  points = sample_2d(edit rng)
  before = fit_curve(points, kind)
  after = fit_curve(points.reversed().map(point => (point + vec2(1e6, -3e6)) * scale), kind)
  for i, deviation in before.deviations.reversed() {
    expect (after.deviations[i] / scale).is_near(deviation, 1e-6)
  }
}

test "a surface's deviations follow its points when they're reversed, moved and rescaled" (
  seed: u32,
) {
  var rng = random.new(seed)
  (kind, scale) = (each(SurfaceKind.all), each(1e-90, 25.4, 1e90))
  points = sample_3d(kind, edit rng)
  before = fit_surface(points, kind)
  after = fit_surface(points.reversed().map(point => (point + vec3(1e6, -3e6, 0.0)) * scale), kind)
  for i, deviation in before.deviations.reversed() {
    expect (after.deviations[i] / scale).is_near(deviation, 1e-6)
  }
}

// The claims measure by the same dispatch as the code does, so they'd miss a slip in it.
test "a kind that's chosen at run time has the deviations that its own call gives" {
  var rng = random.new(1)
  (flat, solid) = (sample_2d(edit rng), sample_3d(:cylinder, edit rng))
  expect fit_curve(flat, :line).deviations == fit_line(flat).deviations
  expect fit_curve(flat, :circle).deviations == fit_circle(flat).deviations
  expect fit_curve(flat, :ellipse).deviations == fit_ellipse(flat).deviations
  expect fit_surface(solid, :plane).deviations == fit_plane(solid).deviations
  expect fit_surface(solid, :sphere).deviations == fit_sphere(solid).deviations
  expect fit_surface(solid, :cylinder).deviations == fit_cylinder(solid).deviations
}

// A point of the curve is that far away in some direction, and no point of it is any nearer.
test "a deviation is the distance to the nearest point of the curve" (seed: u32) {
  var rng = random.new(seed)
  points = sample_2d(edit rng)
  fit = fit_curve(points, each(CurveKind.all))
  (point, deviation) = (points[fit.lowest.index], fit.lowest.deviation)
  around = List.filled_by(360, degrees => heading(F64(degrees).to_radians()) * deviation)
  expect around.all(step => fit.deviation_of(point + step * 0.999) < 0.0)
  expect around.any(step => fit.deviation_of(point + step * 1.001) > 0.0)
}

fn has_finite_deviations<S: Shape>(fit: Fit<S>, count: Int) -> Bool {
  fit.deviations.size == count and fit.deviations.all(deviation => deviation.is_finite())
}

// The root mean square of the deviations that a fit minimizes, which leave out repeats.
fn scatter<S: Shape>(fit: Fit<S>, different: [S.Point]) -> F64 {
  (different.sum(point => fit.deviation_of(point).powi(2)) / F64(different.size)).sqrt()
}

test "points on a small grid are fitted or refused, and never fitted worse than flat" (
  cells: Cells,
) {
  points = on_grid(cells)
  different = each_once(points)
  for kind in SurfaceKind.all {
    fit = fit_surface(points, kind) catch NoFit(_) { continue }
    expect has_finite_deviations(fit, points.size) and different.size >= kind.parameters
    expect scatter(fit, different) <= scatter(fit_surface(points, :plane), different) + 1e-7
  }

  flat = points.map(point => point.xy())
  different_flat = each_once(flat)
  for kind in CurveKind.all {
    fit = fit_curve(flat, kind) catch NoFit(_) { continue }
    expect has_finite_deviations(fit, flat.size) and different_flat.size >= kind.parameters
    expect scatter(fit, different_flat) <= scatter(fit_curve(flat, :line), different_flat) + 1e-7
  }
}

test "coordinates of wildly different sizes are fitted or refused" (
  cells: Cells,
  powers: (i8, i8, i8),
) {
  scale = vec3(F64(powers.0), F64(powers.1), F64(powers.2)).map(power => F64(10.0).pow(power))
  points = on_grid(cells).map(point => point * scale)
  for kind in SurfaceKind.all {
    expect has_finite_deviations(fit_surface(points, kind) catch _ { continue }, points.size)
  }

  for kind in CurveKind.all {
    expect has_finite_deviations(
      fit_curve(points.map(point => point.xy()), kind) catch _ { continue },
      points.size,
    )
  }
}

test "a point that isn't a number is named, whatever the shape" {
  expect fit_curve(
    [vec2(0.0, 0.0), vec2(F64.nan(), 1.0)],
    each(CurveKind.all),
  ) fails BadInput.point(1)
  expect fit_surface([vec3(0.0, 0.0, F64.infinity())], each(SurfaceKind.all)) fails BadInput.point(
    0
  )
}

// Pixels and probing grids are often symmetric, and then a direction's components tie.
test "symmetric points get the same deviations in any order" (seed: u32) {
  var rng = random.new(seed)
  flip = each(1.0, -1.0)
  half = List.filled_by(4, _ => {
    x = F64(rng.between(0, 30))
    vec3(x, flip * (x + F64(rng.between(0, 1))), F64(rng.between(0, 30)))
  })

  points = half + half.map(point => vec3(flip * point.y, flip * point.x, point.z))
  var shuffled = copy points
  rng.shuffle(edit shuffled)
  plane = fit_plane(points) catch NoFit(_) { return }
  line = fit_line(points.map(point => point.xy()))

  // If the points spread exactly alike in two ways, any direction between those is as good.
  if max(plane.shape.normal.uncertainty, line.shape.direction.uncertainty) > 1e9 { return }

  other_plane = fit_plane(shuffled)
  other_line = fit_line(shuffled.map(point => point.xy()))
  for i, point in shuffled {
    expect other_plane.deviations[i].is_near(plane.deviation_of(point), 1e-9)
    expect other_line.deviations[i].is_near(line.deviation_of(point.xy()), 1e-9)
  }
}
