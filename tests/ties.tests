// How much worse another cylinder can fit, and still count as fitting about equally well.

import formfit { Options, fit_cylinder }
import vectors { vec3 }
import ./helpers/point_makers { V3, z_axis }
import ./helpers/worked_examples { tapered_bore }

// Puts a 5 by 5 by 5 grid of step 0.002 in place of each point.
fn blurred(points: [V3]) -> List<V3> {
  steps = List.filled_by(125, i => vec3(F64(i % 5 - 2), F64(i / 5 % 5 - 2), F64(i / 25 - 2)))
  points.flat_map(point => steps.map(step => point + step * 0.002))
}

test "a bore that's tapered by a few times the noise is still reached, and a hint picks it" {
  points = tapered_bore(12.51)
  expect fit_cylinder(points, Options { point_noise: 0.002 }).shape.radius is :too_uncertain(radius)
    and radius.value.is_near(13.3487, 1e-4)
    and radius.uncertainty >= 0.85
  hinted = fit_cylinder(points, Options { point_noise: 0.002, axis_hint: z_axis })
  expect hinted.shape.radius is :pinned(radius) and radius.value.is_near(12.505, 1e-4)
}

test "a thousand scattered points don't rule out a bore that fits a little worse" {
  expect fit_cylinder(blurred(tapered_bore(12.503))).shape.radius is :too_uncertain(radius)
    and radius.value.is_near(13.3471, 1e-4)
    and radius.uncertainty >= 0.845
}

// The best sum of squares is 0, and the bore's is 8 (taper / 2)². That's (5 × 1.96 × 0.002)² at a
// taper of 0.01386.
test "another cylinder counts up to the square of 5 times a point's 95% error" {
  options = Options { point_noise: 0.002 }
  expect fit_cylinder(tapered_bore(12.5138), options).shape.radius is :too_uncertain(_)
  expect fit_cylinder(tapered_bore(12.5139), options).shape.radius is :pinned(_)
}

// The best sum of squares is 0.008, and the bore's is 1000 (taper / 2)² more. The scatter's own
// allowance is 0.00077, so the limit is at a taper of 0.00437.
test "another cylinder counts up to 1.5 times the best sum of squares, plus that" {
  expect fit_cylinder(blurred(tapered_bore(12.5043))).shape.radius is :too_uncertain(_)
  expect fit_cylinder(blurred(tapered_bore(12.5044))).shape.radius is :pinned(_)
}

// README.md warns of this.
test "a taper that the given noise doesn't cover rules out the bore, even with a hint" {
  points = tapered_bore(12.515)
  options = Options { point_noise: 0.002, axis_hint: z_axis }
  expect fit_cylinder(points, options).shape.radius is :pinned(radius)
    and radius.value.is_near(13.35, 0.005)
  covered = Options { ..options, point_noise: 0.0075 }
  expect fit_cylinder(points, covered).shape.radius is :pinned(radius)
    and radius.value.is_near(12.5075, 1e-4)
}
