// Rough points can have several local minima, and the fit has to be the lowest.

import formfit { fit_circle, fit_line, fit_plane, fit_sphere }
import random { Rng }
import vectors { Vec3, vec2, vec3 }
import ./helpers/point_makers { V2, V3, reread }
import ./helpers/slow_models { each_once }

fn sum_of_squares(deviations: [F64]) -> F64 { deviations.sum(each => each * each) }

// `no_curvature` says that the flat shape is the best, so then it's that one's cost.
fn circle_cost(points: [V2]) -> F64 {
  fit = fit_circle(points) catch _ { return sum_of_squares(fit_line(points).deviations) }
  sum_of_squares(fit.deviations)
}

fn sphere_cost(points: [V3]) -> F64 {
  fit = fit_sphere(points) catch _ { return sum_of_squares(fit_plane(points).deviations) }
  sum_of_squares(fit.deviations)
}

// The best radius about a center is the points' mean distance from it.
fn cost_about(center: V3, points: [V3]) -> F64 {
  radius = points.sum(point => (point - center).length()) / F64(points.size)
  points.sum(point => ((point - center).length() - radius).powi(2))
}

// Tries 400 random centers, and jiggles the best of them. `axes` has a 0 for an axis to leave out.
fn brute_force_cost(points: [V3], axes: V3, edit rng: Rng) -> F64 {
  var best = Vec3<F64>.zero(), least = F64.infinity()
  for i in 0..700 {
    (from, reach) = if i < 400 { (Vec3<F64>.zero(), 3.0) } else { (best, F64(0.98).powi(i - 400)) }
    center = from + vec3(rng.normal(), rng.normal(), rng.normal()) * axes * reach
    cost = cost_about(center, points)
    if cost < least { (best, least) = (center, cost) }
  }

  least
}

// Whole numbers often give the symmetry that leaves a search on a saddle.
fn rough_points(count: Size, edit rng: Rng) -> List<V3> {
  is_whole = rng.below(2) == 0
  List.filled_by(count, _ => {
    point = vec3(rng.normal(), rng.normal(), rng.normal()) * 2.0
    if is_whole { point.map(F64.round) } else { point }
  })
}

test "a circle is found where the line is only a local minimum" {
  fit = fit_circle([vec2(-2.0, 0.0), vec2(1.0, -2.0), vec2(2.0, -3.0), vec2(-1.0, 1.0)])
  expect sum_of_squares(fit.deviations).is_near(0.941, 1e-3)
}

test "of two circles that are each the best nearby, the better is found" {
  fit = fit_circle([vec2(3.0, 3.0), vec2(1.0, 1.0), vec2(1.0, -1.0), vec2(-1.0, 1.0)])
  expect sum_of_squares(fit.deviations).is_near(1.987, 1e-3)
}

test "the better circle is also found among more points than the search samples" {
  var rng = random.new(each(0..1000))
  few = each_once(rough_points(5, edit rng).map(point => point.xy()))
  times = 400 / few.size
  many = reread(few.map(point => Vec3.of(point, 0.0)), times).map(point => point.xy())
  expect circle_cost(many).is_near(F64(times) * circle_cost(few), 1e-6)
}

test "a brute-force search finds no better circle" {
  var rng = random.new(each(0..600))
  points = each_once(rough_points(each(4, 7), edit rng).map(point => point.xy()))
  rival = brute_force_cost(points.map(point => Vec3.of(point, 0.0)), vec3(1.0, 1.0, 0.0), edit rng)
  expect circle_cost(points) <= rival + 1e-9
}

test "a brute-force search finds no better sphere" {
  var rng = random.new(each(0..600))
  points = each_once(rough_points(each(6, 9), edit rng))
  expect sphere_cost(points) <= brute_force_cost(points, vec3(1.0, 1.0, 1.0), edit rng) + 1e-9
}
