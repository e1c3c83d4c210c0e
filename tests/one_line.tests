// One probed line doesn't say how a surface lies about it.

import formfit { NoFit, Options, SurfaceKind, fit_cylinder, fit_plane, fit_sphere, fit_surface }
import formfit {
  cylinder_zone, plane_zone, simplest_surface, simplest_surface_by_zone, sphere_zone,
}
import formfit { cylinder_plug, cylinder_ring, sphere_plug, sphere_ring }
import random { Rng }
import vectors { vec3 }
import ./helpers/point_makers { Pose, V3, log_uniform, uniform, z_axis }

fn line_across_a_face() -> List<V3> {
  List.filled_by(11, i => vec3(F64(10 * i), 0.0, if i % 2 == 0 { 0.002 } else { -0.002 }))
}

test "one line across a level face gets no surface" {
  line = line_across_a_face()
  options = Options { point_noise: each(0.0, 0.002) }
  expect fit_plane(line, options) fails NoFit.collinear
  expect fit_sphere(line, options) fails NoFit.collinear
  expect fit_cylinder(line, options) fails NoFit.collinear
  expect plane_zone(line, options) fails NoFit.collinear
  expect sphere_zone(line, options) fails NoFit.collinear
  expect cylinder_zone(line, options) fails NoFit.collinear
  expect simplest_surface(line, 0.01, options: options).chosen is none
  expect simplest_surface_by_zone(line, 0.01, options: options).chosen is none
}

test "a choice rejects each surface on one line for that, simplest first" {
  line = line_across_a_face()
  expect simplest_surface(line, 0.01).rejected
    is [:no_fit(:plane, :collinear), :no_fit(:sphere, :collinear), :no_fit(:cylinder, :collinear)]
  expect simplest_surface_by_zone(line, 0.01).rejected
    is [:no_fit(:plane, :collinear), :no_fit(:sphere, :collinear), :no_fit(:cylinder, :collinear)]
}

test "too few points are reported ahead of their lying along a line" {
  expect simplest_surface(line_across_a_face()[..4], 0.01).rejected is [
    :no_fit(:plane, :collinear),
    :no_fit(:sphere, :collinear),
    :no_fit(:cylinder, :too_few_points(5)),
  ]
}

test "one line across a level face gets no gauges" {
  line = line_across_a_face()
  expect sphere_plug(line) fails NoFit.collinear
  expect sphere_ring(line) fails NoFit.collinear
  expect cylinder_plug(line) fails NoFit.collinear
  expect cylinder_ring(line) fails NoFit.collinear
}

fn strip(width: F64) -> List<V3> {
  [vec3(0.0, 0.0, 0.0), vec3(100.0, 0.0, 0.0), vec3(0.0, width, 0.0), vec3(100.0, width, 0.0)]
}

test "a strip has to be a thousandth as wide as it's long" {
  expect fit_plane(strip(0.09)) fails NoFit.collinear

  normal = fit_plane(strip(0.11), Options { point_noise: 0.001 }).shape.normal
  expect (normal.value - z_axis).length() < 1e-12
  expect normal.uncertainty.is_near(0.0178, 1e-4)
}

test "a strip whose width may be just noise has no bound on its normal" {
  plane = fit_plane(strip(0.11), Options { point_noise: 0.05 }).shape
  expect (plane.normal.value - z_axis).length() < 1e-12
  expect plane.normal.uncertainty == F64.infinity()
  expect plane.offset_uncertainty.is_near(0.049, 1e-4)
}

// Points along the pose's x axis, which are off it by up to `sway` along y and `rise` along z.
fn rough_line(pose: Pose, length: F64, sway: F64, rise: F64, edit rng: Rng) -> List<V3> {
  count = rng.between(10, 40)
  List.filled_by(count, i => {
    (y, z) = (uniform(edit rng, -sway, sway), uniform(edit rng, -rise, rise))
    pose.at(length * F64(i) / F64(count - 1), y, z)
  })
}

test "a line with small errors gets no surface, whichever way they lie" (seed: u32) {
  var rng = random.new(seed)
  (pose, length) = (Pose.random(edit rng), log_uniform(edit rng, 0.001, 1e6))
  rise = length * log_uniform(edit rng, 1e-12, 2e-4)
  line = rough_line(pose, length, rise * each(0.0, 0.1, 1.0), rise, edit rng)
  for kind in SurfaceKind.all { expect fit_surface(line, kind) fails NoFit.collinear }
}

test "a rougher line whose noise is given gets a normal that reaches the face's" (seed: u32) {
  var rng = random.new(seed)
  (pose, rise) = (Pose.random(edit rng), uniform(edit rng, 1.0, 5.0))
  line = rough_line(pose, 100.0, rise * each(0.0, 0.1, 1.0), rise, edit rng)
  normal = fit_plane(line, Options { point_noise: 0.6 * rise }).shape.normal
  expect normal.value.cross(pose.z).length().atan2(normal.value.dot(pose.z).abs())
    <= normal.uncertainty
}

test "a normal has a bound just if the points stand off their line by 3 times their noise" {
  twisted = [(0.0, 4.0, 0.5), (0.0, -4.0, -0.5), (100.0, 4.0, -0.5), (100.0, -4.0, 0.5)].map(
    ((x, y, z)) => vec3(x, y, z)
  )
  off_line = F64(4.0).hypot(0.5)
  expect fit_plane(twisted).shape.normal.uncertainty.is_finite()
  expect fit_plane(twisted, Options { point_noise: off_line / 3.01 }).shape.normal.uncertainty
    .is_finite()
  expect fit_plane(twisted, Options { point_noise: off_line / 2.99 }).shape.normal.uncertainty
    == F64.infinity()

  // With one point to spare, the scatter is twice each point's distance from the plane.
  rougher = twisted.map(point => point * vec3(1.0, 1.0, 1.4))
  expect fit_plane(rougher).shape.normal.uncertainty == F64.infinity()
}
