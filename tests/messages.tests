import formfit { BadInput, BareRadius, Estimate, NoDiameter, NoFit, NoGauge, Position3, Radius }
import vectors { vec3 }

test "a failure says what's wrong" {
  expect "{BadInput.point(3)}"
    == "point 3 has a coordinate that isn't a number from -1e100 to 1e100"
  expect "{BadInput.option("tolerance")}" == "tolerance has to be a number that isn't negative"
  expect "{BadInput.axis_hint}" == "axis_hint has to be a finite vector that isn't zero"
  expect "{NoFit.too_few_points(5)}" == "it takes at least 5 points"
  expect "{NoFit.coincident}" == "the points are all in one place"
  expect "{NoFit.collinear}" == "the points lie along a straight line"
  expect "{NoFit.coplanar}" == "the points lie in a plane"
  expect "{NoFit.no_curvature}" == "no bend fits the points better than a flat shape does"
  expect "{NoGauge.not_hemmed_in}" == "the points don't hem the shape in"
  expect "{NoGauge.slips_out}" == "the plug would slip out through a gap as it grows"
  expect "{NoGauge.tips_over}"
    == "the ring would tip over as it shrinks, until it lay across the part"
}

test "a diameter's refusal says why" {
  expect "{BadInput.ball}" == "the ball's diameter has to be a finite number that isn't negative"
  expect "{NoDiameter.not_round}" == "only a circle, a sphere or a cylinder has a diameter"
  expect "{NoDiameter.arc_too_short}" == "the arc is too short to give a diameter"
  expect "{NoDiameter.too_uncertain}" == "the points don't pin the diameter down"
  expect "{NoDiameter.no_part_left}"
    == "the ball leaves no part, since the diameter would be zero or less"
  expect "{NoDiameter.not_finite}" == "the diameter wouldn't be a finite number"
}

test "a flag is printed with its radius" {
  estimate = Estimate { value: 5.0, uncertainty: 1.5 }
  expect "{Radius.pinned(estimate)}" == "5.0 ± 1.5"
  expect "{Radius.arc_too_short(estimate)}" == "5.0 ± 1.5 (the arc is too short to trust this)"
  expect "{Radius.too_uncertain(estimate)}" == "5.0 ± 1.5 (the points don't pin this down)"
}

test "a radius that has no uncertainty is printed with its flag too" {
  expect "{BareRadius.pinned(5.5)}" == "5.5"
  expect "{BareRadius.arc_too_short(5.5)}" == "5.5 (the arc is too short to trust this)"
  expect "{BareRadius.too_uncertain(5.5)}" == "5.5 (the points don't pin this down)"
}

test "each coordinate is printed with its own uncertainty" {
  at = Position3 { value: vec3(1.0, 2.0, 3.0), uncertainty: vec3(0.25, 0.05, 4.0) }
  expect "{at.x()}, {at.y()}, {at.z()}" == "1.00 ± 0.25, 2.000 ± 0.050, 3.0 ± 4.0"
}
