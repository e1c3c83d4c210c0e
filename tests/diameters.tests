import formfit { BadInput, CurveKind, NoDiameter, Options, Side, Sizable, diameter }
import formfit { circle_plug, circle_ring, circle_zone, fit_circle }
import formfit { cylinder_plug, cylinder_ring, cylinder_zone, fit_cylinder }
import formfit { fit_sphere, sphere_plug, sphere_ring, sphere_zone }
import formfit {
  simplest_curve, simplest_curve_by_zone, simplest_surface, simplest_surface_by_zone,
}
import random
import vectors { vec2, vec3 }
import ./helpers/checks { are_near }
import ./helpers/point_makers {
  Pose, V2, V3, arc, cap, log_uniform, rings, shaken, shaken_2d, uniform,
}
import ./helpers/worked_examples { dented_circle, lobed_bore, short_arc, squashed_ball }

fn circle_of_five() -> List<V2> {
  [vec2(5.0, 0.0), vec2(0.0, 5.0), vec2(-5.0, 0.0), vec2(0.0, -5.0), vec2(3.0, 4.0)]
}

fn sphere_of_fourteen() -> List<V3> {
  [
    vec3(14.0, 0.0, 0.0),
    vec3(-14.0, 0.0, 0.0),
    vec3(0.0, 14.0, 0.0),
    vec3(0.0, -14.0, 0.0),
    vec3(0.0, 0.0, 14.0),
    vec3(8.4, 0.0, 11.2),
  ]
}

// The diameter inside, and then outside.
fn both_sides(measured: any Sizable, ball: F64) -> List<F64> {
  [diameter(measured, ball, :inside), diameter(measured, ball, :outside)]
}

test "a circle is larger by the ball as a bore, and smaller as a shaft" {
  fit = fit_circle(circle_of_five())
  expect are_near(both_sides(fit, 2.0), [12.0, 8.0])
  expect are_near(both_sides(fit.shape, 2.0), [12.0, 8.0])
  expect are_near(both_sides(fit, 0.0), [10.0, 10.0])
}

test "a dented circle's fit, zone and gauges each have their own diameter" {
  points = dented_circle()
  expect are_near(both_sides(fit_circle(points), 3.0), [22.9936, 16.9936])
  expect diameter(circle_zone(points), 3.0, :inside).is_near(23.0, 1e-4)
  expect diameter(circle_plug(points), 3.0, :inside).is_near(22.9584, 1e-4)
  expect diameter(circle_ring(points), 3.0, :outside).is_near(17.012, 1e-4)
}

test "a perfect sphere has the same diameter by least squares and by zone" {
  expect are_near(both_sides(fit_sphere(sphere_of_fourteen()), 3.0), [31.0, 25.0])
  expect are_near(both_sides(sphere_zone(sphere_of_fourteen()), 3.0), [31.0, 25.0])
}

test "a lobed bore's fit, zone and gauges each have their own diameter" {
  points = lobed_bore()
  expect diameter(fit_cylinder(points), 4.0, :inside).is_near(28.9996, 1e-4)
  expect diameter(cylinder_zone(points), 4.0, :inside).is_near(29.0, 1e-4)
  expect diameter(cylinder_plug(points), 4.0, :inside).is_near(28.992, 1e-4)
  expect are_near(both_sides(cylinder_ring(points), 4.0), [29.008, 21.008])
}

test "a ball that leaves no shaft is refused, though it still suits a bore" {
  fit = fit_circle(circle_of_five())
  across = 2.0 * fit.shape.radius.even_if_flagged().value
  expect diameter(fit, 9.5, :outside).is_near(0.5, 1e-4)
  expect diameter(fit, each(10.5, across), :outside) fails NoDiameter.no_part_left
  expect diameter(fit, 10.5, :inside).is_near(20.5, 1e-4)
}

test "a bad ball is reported before anything else" {
  ball = each(-1.0, -1e-300, F64.infinity(), -F64.infinity(), 0.0 / 0.0)
  side = each(Side.all)
  expect diameter(fit_circle(circle_of_five()), ball, side) fails BadInput.ball
  expect diameter(fit_circle(short_arc()), ball, side) fails BadInput.ball
}

test "a short arc has no diameter, even if the ball would leave no part either" {
  (ball, side) = (each(0.0, 2.0, 1000.0), each(Side.all))
  expect diameter(fit_circle(short_arc()), ball, side) fails NoDiameter.arc_too_short
  expect diameter(circle_zone(short_arc()), ball, side) fails NoDiameter.arc_too_short
}

test "three points only give a diameter if their noise is known" {
  points = circle_of_five()[..3].list()
  expect diameter(fit_circle(points), 2.0, :inside) fails NoDiameter.too_uncertain
  expect are_near(both_sides(fit_circle(points, Options { point_noise: 0.002 }), 2.0), [12.0, 8.0])
}

// Options that flag even a good part's radius, each with the refusal that follows.
const doubts = [
  (Options { min_arc: 7.0 }, NoDiameter.arc_too_short),
  (Options { max_relative_uncertainty: 0.0 }, NoDiameter.too_uncertain),
]

fn refusal(measured: any Sizable, side: Side) -> NoDiameter? {
  _ = diameter(measured, 2.0, side) catch NoDiameter(why) { return why }
  none
}

test "no fit, zone or gauge with a flagged radius has a diameter" {
  (options, why) = each(doubts)
  side = each(Side.all)
  expect refusal(fit_circle(dented_circle(), options), side) == why
  expect refusal(circle_zone(dented_circle(), options), side) == why
  expect refusal(circle_plug(dented_circle(), options), side) == why
  expect refusal(circle_ring(dented_circle(), options), side) == why
  expect refusal(fit_sphere(squashed_ball(), options), side) == why
  expect refusal(sphere_zone(squashed_ball(), options), side) == why
  expect refusal(sphere_plug(squashed_ball(), options), side) == why
  expect refusal(sphere_ring(squashed_ball(), options), side) == why
  expect refusal(fit_cylinder(lobed_bore(), options), side) == why
  expect refusal(cylinder_zone(lobed_bore(), options), side) == why
  expect refusal(cylinder_plug(lobed_bore(), options), side) == why
  expect refusal(cylinder_ring(lobed_bore(), options), side) == why
}

test "a part of a known size gets that size back, whatever ball touched it" (
  seed: u32,
  side: Side,
) {
  var rng = random.new(seed)
  size = log_uniform(edit rng, 0.001, 1000.0)
  ball = size * uniform(edit rng, 0.0, if side is :inside { 0.9 } else { 3.0 })
  (pose, noise, slack) = (Pose.random(edit rng), 1e-7 * size, 1e-5 * size)

  // The ball's center stays in the air, half a ball from the metal.
  reach = size / 2.0 + if side is :inside { -ball / 2.0 } else { ball / 2.0 }
  flat = shaken_2d(arc(pose.origin.xy(), reach, 0.0, 330.0, 12), noise, edit rng)
  dome = shaken(cap(pose, reach, 240.0, 30, edit rng), noise, edit rng)
  tube = shaken(rings(pose, reach, [0.0, reach, 2.0 * reach], 7), noise, edit rng)
  expect diameter(circle_zone(flat), ball, side).is_near(size, slack)
  expect diameter(sphere_plug(dome), ball, side).is_near(size, slack)
  expect diameter(sphere_ring(dome), ball, side).is_near(size, slack)
  expect diameter(fit_cylinder(tube), ball, side).is_near(size, slack)
}

fn the<Chosen: Owned>(take chosen: Chosen?) -> Chosen { chosen else panic("a shape is chosen") }

test "a chosen circle has the diameter of its fit or its zone" {
  fit = the(simplest_curve(circle_of_five(), 0.001).chosen)
  expect are_near(both_sides(fit, 2.0), [12.0, 8.0])
  expect are_near(both_sides(fit, 0.0), [10.0, 10.0])

  dented = the(simplest_curve(dented_circle(), 0.1).chosen)
  zone = the(simplest_curve_by_zone(dented_circle(), 0.1).chosen)
  expect diameter(dented, 3.0, :inside).is_near(22.9936, 1e-4)
  expect diameter(zone, 3.0, :inside).is_near(23.0, 1e-4)
}

test "a chosen sphere or cylinder has the diameter of its fit or its zone" {
  (bore, globe) = (lobed_bore(), squashed_ball())
  expect diameter(the(simplest_surface(bore, 0.01).chosen), 4.0, :inside).is_near(28.9996, 1e-4)
  expect diameter(the(simplest_surface_by_zone(bore, 0.005).chosen), 4.0, :inside)
    .is_near(29.0, 1e-4)

  (by_fit, by_zone) = (both_sides(fit_sphere(globe), 3.0), both_sides(sphere_zone(globe), 3.0))
  expect by_fit != by_zone
  expect both_sides(the(simplest_surface(globe, 0.1).chosen), 3.0) == by_fit
  expect both_sides(the(simplest_surface_by_zone(globe, 0.1).chosen), 3.0) == by_zone
}

test "a chosen line, ellipse or plane has no diameter, but a bad ball is reported first" {
  (kind, side) = (each(CurveKind.line, CurveKind.ellipse), each(Side.all))
  curve = the(simplest_curve(dented_circle(), 100.0, [kind]).chosen)
  curve_zone = the(simplest_curve_by_zone(dented_circle(), 100.0, [kind]).chosen)
  plane = the(simplest_surface(lobed_bore(), 100.0).chosen)
  plane_zone = the(simplest_surface_by_zone(lobed_bore(), 100.0).chosen)
  expect diameter(curve, 2.0, side) fails NoDiameter.not_round
  expect diameter(curve_zone, 2.0, side) fails NoDiameter.not_round
  expect diameter(plane, 2.0, side) fails NoDiameter.not_round
  expect diameter(plane_zone, 2.0, side) fails NoDiameter.not_round
  expect diameter(curve, -1.0, side) fails BadInput.ball
  expect diameter(plane_zone, -1.0, side) fails BadInput.ball
}

test "a flagged shape can be chosen, but has no diameter" {
  (options, why) = each(doubts)
  (flat, solid, side) = (dented_circle(), each(squashed_ball(), lobed_bore()), each(Side.all))
  expect refusal(the(simplest_curve(flat, 0.1, options: options).chosen), side) == why
  expect refusal(the(simplest_curve_by_zone(flat, 0.1, options: options).chosen), side) == why
  expect refusal(the(simplest_surface(solid, 0.1, options: options).chosen), side) == why
  expect refusal(the(simplest_surface_by_zone(solid, 0.1, options: options).chosen), side) == why
}
