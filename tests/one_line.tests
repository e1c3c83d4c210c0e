// One probed line doesn't say how a surface lies about it.

import formfit { NoFit, Options, fit_cylinder, fit_plane, fit_sphere }
import formfit {
  cylinder_zone, plane_zone, simplest_surface, simplest_surface_by_zone, sphere_zone,
}
import vectors { vec3 }
import ./samples { V3 }

test "one line across a level face gets no surface" {
  line = List.filled_by(11, i => vec3(F64(10 * i), 0.0, if i % 2 == 0 { 0.002 } else { -0.002 }))
  options = Options { point_noise: each(0.0, 0.002) }
  expect fit_plane(line, options) fails NoFit.collinear
  expect fit_sphere(line, options) fails NoFit.collinear
  expect fit_cylinder(line, options) fails NoFit.collinear
  expect plane_zone(line, options) fails NoFit.collinear
  expect sphere_zone(line, options) fails NoFit.collinear
  expect cylinder_zone(line, options) fails NoFit.collinear
  expect simplest_surface(line, 0.01, options: options).chosen is none
  expect simplest_surface_by_zone(line, 0.01, options: options).chosen is none
}

fn strip(width: F64) -> List<V3> {
  [vec3(0.0, 0.0, 0.0), vec3(100.0, 0.0, 0.0), vec3(0.0, width, 0.0), vec3(100.0, width, 0.0)]
}

test "a strip has to be a thousandth as wide as it's long" {
  expect fit_plane(strip(0.09)) fails NoFit.collinear

  normal = fit_plane(strip(0.11), Options { point_noise: 0.001 }).shape.normal
  expect (normal.value - vec3(0.0, 0.0, 1.0)).length() < 1e-12
  expect normal.uncertainty.is_near(0.0178, 1e-4)
}

test "a strip whose width may be just noise has no bound on its normal" {
  plane = fit_plane(strip(0.11), Options { point_noise: 0.05 }).shape
  expect (plane.normal.value - vec3(0.0, 0.0, 1.0)).length() < 1e-12
  expect plane.normal.uncertainty == F64.infinity()
  expect plane.offset_uncertainty.is_near(0.049, 1e-4)
}
