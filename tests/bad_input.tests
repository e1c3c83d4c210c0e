// Which refusal bad input gets, and which comes first.

import formfit { BadInput, Options, circle_plug, fit_line, line_zone }
import formfit {
  simplest_curve, simplest_curve_by_zone, simplest_surface, simplest_surface_by_zone,
}
import vectors { vec2, vec3 }

const bad_options = [
  (Options { min_ellipse_arc: -1.0 }, BadInput.option("min_ellipse_arc")),
  (Options { max_relative_uncertainty: F64.nan() }, BadInput.option("max_relative_uncertainty")),
  (Options { axis_hint: vec3(0.0, 0.0, F64.infinity()) }, BadInput.axis_hint),
]

test "a bad option is refused by its name, even by a shape that doesn't use it" {
  (options, expected) = each(bad_options)
  points = [vec2(0.0, 0.0), vec2(4.0, 0.0)]
  expect fit_line(points, options) fails BadInput(why) and why == expected
  expect line_zone(points, options) fails BadInput(why) and why == expected
}

test "a bad option is reported ahead of a bad point, and of too few points" {
  (options, expected) = each(bad_options)
  points = [vec2(0.0, 0.0), vec2(F64.nan(), 0.0)]
  expect circle_plug(points, options) fails BadInput(why) and why == expected
  expect circle_plug(points) fails BadInput.point(1)
}

test "with no shape allowed, only the tolerance is looked at" {
  (flat, solid) = ([vec2(F64.nan(), 0.0)], [vec3(F64.nan(), 0.0, 0.0)])
  options = Options { point_noise: -1.0 }
  expect is_empty(simplest_curve(flat, 0.01, [], options))
  expect is_empty(simplest_surface(solid, 0.01, [], options))
  expect is_empty(simplest_curve_by_zone(flat, 0.01, [], options))
  expect is_empty(simplest_surface_by_zone(solid, 0.01, [], options))

  expect simplest_curve(flat, -1.0, [], options) fails BadInput.option("tolerance")
  expect simplest_surface(solid, -1.0, [], options) fails BadInput.option("tolerance")
  expect simplest_curve_by_zone(flat, -1.0, [], options) fails BadInput.option("tolerance")
  expect simplest_surface_by_zone(solid, -1.0, [], options) fails BadInput.option("tolerance")
}

fn is_empty<Kind: Plain, Judged: Owned + Copy>(choice: formfit.ZoneChoice<Kind, Judged>) -> Bool {
  choice.chosen is none and choice.rejected.is_empty()
}
