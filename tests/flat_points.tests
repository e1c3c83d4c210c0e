// Points that are too flat to settle a radius, however well some shape passes through them.

import formfit { Circle, Cylinder, Ellipse, NoDiameter, Options, Radius, Sphere, diameter }
import formfit { BadInput, NoFit, cylinder_plug, cylinder_ring, cylinder_zone }
import formfit { fit_circle, fit_cylinder, fit_ellipse, fit_plane, fit_sphere }
import math { tau }
import random { Rng }
import vectors { vec2, vec3 }
import ./helpers/checks { are_near, is_pinned_within }
import ./helpers/point_makers {
  Pose, V2, V3, around_ellipse, cylindrical, elliptic_arc, heading, log_uniform, shaken_2d, uniform,
  z_axis,
}
import ./helpers/slow_models { longest_way, range_of }

const anywhere = vec3(F64.infinity(), F64.infinity(), F64.infinity())
const known_noise = Options { point_noise: 0.001 }

fn is_unbounded(radius: Radius) -> Bool {
  radius is :too_uncertain(estimate) and estimate.uncertainty == F64.infinity()
}

fn is_unbounded_circle(circle: Circle) -> Bool {
  is_unbounded(circle.radius) and circle.center.uncertainty == anywhere.xy()
}

fn is_unbounded_ellipse(ellipse: Ellipse) -> Bool {
  is_unbounded(ellipse.semi_major)
    and is_unbounded(ellipse.semi_minor)
    and ellipse.center.uncertainty == anywhere.xy()
    and ellipse.major_axis.uncertainty == F64.infinity()
}

fn is_unbounded_sphere(sphere: Sphere) -> Bool {
  is_unbounded(sphere.radius) and sphere.center.uncertainty == anywhere
}

fn is_unbounded_cylinder(cylinder: Cylinder) -> Bool {
  is_unbounded(cylinder.radius)
    and cylinder.center.uncertainty == anywhere
    and cylinder.axis.uncertainty == F64.infinity()
}

// This is 12.5, give or take an error that changes sides from one point to the next.
fn wavy_radius(i: Int) -> F64 {
  if i % 2 == 0 { 12.502 } else { 12.498 }
}

fn to_four_places(point: V3) -> V3 { point.map(part => (part * 1e4).round() / 1e4) }

fn arcs_in_a_bore(degrees: F64, per_arc: Size, heights: [F64]) -> List<V3> {
  heights.flat_map(height => List.filled_by(per_arc, i => {
    cylindrical(wavy_radius(i), degrees * F64(i) / F64(per_arc - 1), height)
  }))
}

test "two short arcs in a bore don't pin the cylinder that lies across it" {
  points = arcs_in_a_bore(20.0, 5, [0.0, 50.0])
  fit = fit_cylinder(points)
  expect fit.shape.radius.even_if_flagged().value.is_near(25.0001, 1e-4)
  expect is_unbounded_cylinder(fit.shape)
  expect diameter(fit, 4.0, :inside) fails NoDiameter.too_uncertain
  for shape in [
    cylinder_zone(points).shape,
    cylinder_plug(points).shape,
    cylinder_ring(points).shape,
  ] {
    expect shape.radius is :too_uncertain(_)
    expect diameter(shape, 4.0, :inside) fails NoDiameter.too_uncertain
  }
}

test "two dense arcs of 40° don't pin a bore, even with their noise and a hint, but three do" {
  options = Options { point_noise: 0.002, axis_hint: z_axis }
  expect is_unbounded_cylinder(fit_cylinder(arcs_in_a_bore(40.0, 101, [0.0, 50.0]), options).shape)

  three = fit_cylinder(arcs_in_a_bore(40.0, 101, [0.0, 50.0, 25.0])).shape
  expect is_pinned_within(three.radius, 12.5024, 0.0122)
}

test "one ring doesn't pin a ball, until its pole is probed too" {
  latitude = heading(F64(60.0).to_radians())
  ring = List.filled_by(12, i => {
    section = latitude * wavy_radius(i + 1)
    to_four_places(cylindrical(section.x, F64(30 * i), section.y))
  })

  expect ring[..2] == [vec3(6.249, 0.0, 10.8236), vec3(5.4135, 3.1255, 10.827)]
  fit = fit_sphere(ring)
  expect fit.shape.radius.even_if_flagged().value.is_near(7.234, 1e-4)
  expect is_unbounded_sphere(fit.shape)
  expect diameter(fit, 0.0, :outside) fails NoDiameter.too_uncertain
  expect is_pinned_within(fit_sphere(ring + [vec3(0.0, 0.0, 12.5)]).shape.radius, 12.4999, 0.035)
}

test "two places don't pin a circle" {
  circle = fit_circle([
    vec2(12.498, 0.0),
    vec2(12.5, 0.0),
    vec2(12.502, 0.0),
    vec2(11.7443, 4.2746),
    vec2(11.7462, 4.2753),
    vec2(11.748, 4.2759),
  ]).shape
  expect circle.radius.even_if_flagged().value.is_near(2.202, 1e-4) and is_unbounded_circle(circle)
}

test "two lines don't pin a shaft" {
  points = [0.0, 20.0].flat_map(degrees => {
    List.filled_by(5, i => to_four_places(cylindrical(wavy_radius(i + 1), degrees, F64(10 * i))))
  })

  cylinder = fit_cylinder(points).shape
  expect cylinder.radius.even_if_flagged().value.is_near(2.202, 1e-4)
  expect is_unbounded_cylinder(cylinder)
}

fn on_circle_of_ten(degrees: [F64]) -> List<V2> {
  degrees.map(angle => heading(angle.to_radians()) * 10.0)
}

test "the limit on depth is a tenth of the shortest arc" {
  shallow = on_circle_of_ten([-45.0, -39.0, 39.0, 45.0])
  circle = fit_circle(shallow, known_noise).shape
  expect circle.radius.even_if_flagged().value.is_near(10.0, 1e-4) and is_unbounded_circle(circle)

  lenient = Options { ..known_noise, min_arc: F64(20.0).to_radians() }
  expect is_pinned_within(fit_circle(shallow, lenient).shape.radius, 10.0, 0.0208)

  deeper = on_circle_of_ten([-45.0, -38.0, 38.0, 45.0])
  expect is_pinned_within(fit_circle(deeper, known_noise).shape.radius, 10.0, 0.0181)
}

test "flat points are flagged even if any uncertainty would do" {
  options = Options { ..known_noise, max_relative_uncertainty: F64.infinity() }
  expect is_unbounded_circle(
    fit_circle(on_circle_of_ten([-45.0, -39.0, 39.0, 45.0]), options).shape
  )
}

test "an arc that's too short keeps that flag, and its uncertainties" {
  circle = fit_circle(on_circle_of_ten([0.0, 5.0, 10.0]), known_noise).shape
  expect circle.radius is :arc_too_short(radius)
    and radius.value.is_near(10.0, 1e-4)
    and radius.uncertainty.is_near(0.6292, 1e-4)
  expect circle.center.uncertainty.is_finite()
}

test "a cylinder that's both too flat and too short keeps every uncertainty" {
  points = List.filled_by(15, i => cylindrical(12.5, F64(i % 5 * 5), F64(i / 5 * 10)))
  cylinder = fit_cylinder(points, known_noise).shape
  expect cylinder.radius is :arc_too_short(radius)
    and are_near([radius.value, radius.uncertainty], [12.5, 0.079])
  center = cylinder.center.uncertainty
  expect are_near([center.x, center.y, center.z], [0.0784, 0.0144, 0.0008])
  expect cylinder.axis.uncertainty.is_near(0.0005, 1e-4)
}

test "a sphere that's both too flat and too short keeps every uncertainty" {
  rim = heading(F64(10.0).to_radians()) * 12.5
  points = List.filled_by(6, i => cylindrical(rim.y, F64(60 * i), rim.x)) + [vec3(0.0, 0.0, 12.5)]
  sphere = fit_sphere(points, known_noise).shape
  expect sphere.radius is :arc_too_short(radius)
    and are_near([radius.value, radius.uncertainty], [12.5, 0.1375])
  center = sphere.center.uncertainty
  expect are_near([center.x, center.y, center.z], [0.0065, 0.0065, 0.1393])
}

test "a washer isn't flat as seen along its axis" {
  washer = List.filled_by(24, i => cylindrical(100.0, F64(i % 12 * 30), F64(i / 12)))
  expect is_pinned_within(fit_cylinder(washer, known_noise).shape.radius, 100.0, 0.0004)
}

test "a few points of a straight edge don't pin an ellipse" {
  ellipse = fit_ellipse([
    vec2(-0.003, -0.015),
    vec2(3.99, 0.005),
    vec2(7.998, 0.01),
    vec2(12.0, 0.011),
    vec2(15.992, -0.03),
    vec2(20.002, -0.011),
  ]).shape
  expect ellipse.semi_major.even_if_flagged().value.is_near(10.0051, 1e-4)
  expect ellipse.semi_minor.even_if_flagged().value.is_near(0.0235, 1e-4)
  expect is_unbounded_ellipse(ellipse)
}

// The true semi-major axis is 10.
test "a few points of a short arc don't pin an ellipse" {
  ellipse = fit_ellipse([
    vec2(174.2608, -162.7572),
    vec2(171.3839, -163.6229),
    vec2(172.6945, -163.3942),
    vec2(174.5961, -162.5279),
    vec2(170.9057, -163.5872),
    vec2(173.7575, -163.0135),
    vec2(173.8144, -162.9897),
  ]).shape
  expect ellipse.semi_major.even_if_flagged().value.is_near(2.1926, 1e-4)
  expect is_unbounded_ellipse(ellipse)
}

test "eight points only pin a thin ellipse if their noise is given" {
  points = around_ellipse(10.0, 1.0, 8)
  expect is_unbounded_ellipse(fit_ellipse(points).shape)

  ellipse = fit_ellipse(points, known_noise).shape
  expect is_pinned_within(ellipse.semi_major, 10.0, 0.0014)
  expect is_pinned_within(ellipse.semi_minor, 1.0, 0.001)
}

test "eleven different points pin a thin ellipse, and ten don't, however often they're given" {
  ten = around_ellipse(10.0, 1.0, 10)
  expect is_unbounded_ellipse(fit_ellipse(ten + ten).shape)

  ellipse = fit_ellipse(around_ellipse(10.0, 1.0, 11)).shape
  expect is_pinned_within(ellipse.semi_major, 10.0, 0.0)
  expect is_pinned_within(ellipse.semi_minor, 1.0, 0.0)
}

// A good part that's probed in too few places never gets a confident, wrong radius.

type Probing = two_places | ring_on_a_ball | two_lines | two_short_arcs

// The part's radius is `size`. Its errors are along the normal, as roughness is, so the points lie
// on some other shape as well.
fn radius_from(probing: Probing, size: F64, options: Options, edit rng: Rng) -> Radius {
  (pose, count) = (Pose.random(edit rng), 2 * rng.between(5, 30))
  (degrees, length) = (uniform(edit rng, 5.0, 150.0), size * uniform(edit rng, 3.0, 10.0))
  roughness = log_uniform(edit rng, 1e-5, 0.001)
  upright = List.filled_by(count, i => {
    (side, share) = (F64(i % 2), F64(i / 2) / F64(count / 2 - 1))
    reach = size * (1.0 + roughness * rng.normal())
    match probing {
      :two_places => cylindrical(reach, side * degrees, 0.0)
      :two_lines => cylindrical(reach, side * degrees, share * length)
      :two_short_arcs => cylindrical(reach, share * degrees / 4.0, side * length)
      :ring_on_a_ball => {
        section = heading(degrees.to_radians() / 2.0) * reach
        cylindrical(section.x, 360.0 * F64(i) / F64(count), section.y)
      }
    }
  })

  points = upright.map(point => pose.at(point.x, point.y, point.z))
  match probing {
    :two_places => fit_circle(upright.map(point => point.xy()), options).shape.radius
    :ring_on_a_ball => fit_sphere(points, options).shape.radius
    :two_lines | :two_short_arcs => fit_cylinder(points, options).shape.radius
  }
}

test "a radius that's pinned is the part's own, however few places were probed" (seed: u32) {
  set_time_limit(120s)
  var rng = random.new(seed)
  size = log_uniform(edit rng, 0.001, 1000.0)
  options = Options { point_noise: if rng.below(2) == 0 { 0.0 } else { 1e-5 * size } }
  if radius_from(each(Probing.all), size, options, edit rng) is :pinned(radius) {
    expect radius.value.is_near(size, 0.1 * size)
  }
}

test "a few rough points of a straight edge or a short arc never pin an ellipse" {
  set_time_limit(120s)
  var rng = random.new(each(0..300))
  (count, tilt) = (6 + rng.below(5) * rng.below(2), uniform(edit rng, 0.0, tau))
  exact = if each(true, false) {
    List.filled_by(count, i => heading(tilt) * F64(i))
  } else {
    elliptic_arc(10.0, 6.0, tilt, uniform(edit rng, 0.0, tau), uniform(edit rng, 15.0, 30.0), count)
  }

  ellipse = fit_ellipse(shaken_2d(exact, 0.02, edit rng)).shape
  expect ellipse.semi_major is not :pinned(_) and ellipse.semi_minor is not :pinned(_)
}

// Where flatness begins, for each shape.

// The points' depth over their length.
fn relative_depth(points: [V2]) -> F64 {
  along = longest_way(points)
  range_of(points.map(point => along.cross(point)))
    / range_of(points.map(point => along.dot(point)))
}

// Given how deep the points are beside their length, this fits them with a shortest arc that's just
// under ten times that, and with one that's just over.
fn is_pinned_up_to_its_limit(
  depth: F64,
  radius_with: fn(F64) -> Radius fails BadInput | NoFit,
) -> Bool {
  radius_with(9.999 * depth) is :pinned(_)
    and radius_with(10.001 * depth) is :too_uncertain(radius)
    and radius.uncertainty == F64.infinity()
}

// Exact points in two uneven clusters on a unit circle. They're flat for the arc that they span.
fn two_clusters(edit rng: Rng) -> List<V2> {
  (from, apart) = (uniform(edit rng, 0.0, tau), uniform(edit rng, 1.5, 3.0))
  (few, spread) = (rng.between(3, 9), uniform(edit rng, 0.02, 0.1))
  List.filled_by(20, i => heading(from + spread * rng.float() + if i < few { 0.0 } else { apart }))
}

test "a circle is pinned just if its points are deep enough" (seed: u32) {
  var rng = random.new(seed)
  points = two_clusters(edit rng).map(way => vec2(3.0, 4.0) + way * 5.0)
  expect is_pinned_up_to_its_limit(
    relative_depth(points),
    min_arc => fit_circle(points, Options { min_arc }).shape.radius,
  )
}

test "a washer or a rod is pinned just if its points are deep enough, as seen along its axis" (
  seed: u32,
) {
  set_time_limit(120s)
  var rng = random.new(seed)
  (pose, length) = (Pose.random(edit rng), log_uniform(edit rng, 0.1, 100.0))
  section = two_clusters(edit rng)
  points = section.map(flat => pose.at(flat.x, flat.y, length * rng.float()))
  expect is_pinned_up_to_its_limit(
    relative_depth(section),
    min_arc => fit_cylinder(points, Options { min_arc }).shape.radius,
  )
}

test "a sphere is pinned just if its points are deep enough, across their best plane" (seed: u32) {
  var rng = random.new(seed)
  (pose, latitude) = (Pose.random(edit rng), uniform(edit rng, 0.0, 0.7))
  points = List.filled_by(20, _ => {
    section = heading(latitude + 0.05 * rng.float())
    around = heading(uniform(edit rng, 0.0, 4.0)) * section.x
    pose.at(around.x, around.y, section.y)
  })

  plane = fit_plane(points)
  expect is_pinned_up_to_its_limit(
    plane.form_error() / plane.shape.length,
    min_arc => fit_sphere(points, Options { min_arc }).shape.radius,
  )
}

test "an ellipse on ten points or fewer is pinned just if they're deep enough for its own arc" (
  seed: u32,
) {
  var rng = random.new(seed)
  (b, degrees) = (uniform(edit rng, 0.1, 2.0), uniform(edit rng, 200.0, 300.0))
  points = elliptic_arc(10.0, b, rng.normal(), rng.normal(), degrees, rng.between(6, 10))
  expect is_pinned_up_to_its_limit(relative_depth(points), min_ellipse_arc => {
    fit_ellipse(points, Options { min_ellipse_arc }).shape.semi_major
  })
}
