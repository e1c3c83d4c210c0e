// A good part that's probed in too few places never gets a confident, wrong radius.

import formfit { BadInput, NoFit, Options, Radius, fit_circle, fit_cylinder, fit_ellipse }
import formfit { fit_plane, fit_sphere }
import math { tau }
import random { Rng }
import vectors { vec2 }
import ./helpers/point_makers {
  Pose, V2, cylindrical, elliptic_arc, heading, log_uniform, shaken_2d, uniform,
}
import ./helpers/slow_models { longest_way, range_of }

type Probing = two_places | ring_on_a_ball | two_lines | two_short_arcs

// The part's radius is `size`. Its errors are along the normal, as roughness is, so the points lie
// on some other shape as well.
fn radius_from(probing: Probing, size: F64, options: Options, edit rng: Rng) -> Radius {
  (pose, count) = (Pose.random(edit rng), 2 * rng.between(5, 30))
  (degrees, length) = (uniform(edit rng, 5.0, 150.0), size * uniform(edit rng, 3.0, 10.0))
  roughness = log_uniform(edit rng, 1e-5, 0.001)
  upright = List.filled_by(count, i => {
    (side, share) = (F64(i % 2), F64(i / 2) / F64(count / 2 - 1))
    reach = size * (1.0 + roughness * rng.normal())
    match probing {
      :two_places => cylindrical(reach, side * degrees, 0.0)
      :two_lines => cylindrical(reach, side * degrees, share * length)
      :two_short_arcs => cylindrical(reach, share * degrees / 4.0, side * length)
      :ring_on_a_ball => {
        section = heading(degrees.to_radians() / 2.0) * reach
        cylindrical(section.x, 360.0 * F64(i) / F64(count), section.y)
      }
    }
  })

  points = upright.map(point => pose.at(point.x, point.y, point.z))
  match probing {
    :two_places => fit_circle(upright.map(point => point.xy()), options).shape.radius
    :ring_on_a_ball => fit_sphere(points, options).shape.radius
    :two_lines | :two_short_arcs => fit_cylinder(points, options).shape.radius
  }
}

test "a radius that's pinned is the part's own, however few places were probed" (seed: u32) {
  set_time_limit(120s)
  var rng = random.new(seed)
  size = log_uniform(edit rng, 0.001, 1000.0)
  options = Options { point_noise: if rng.below(2) == 0 { 0.0 } else { 1e-5 * size } }
  if radius_from(each(Probing.all), size, options, edit rng) is :pinned(radius) {
    expect radius.value.is_near(size, 0.1 * size)
  }
}

test "a few rough points of a straight edge or a short arc never pin an ellipse" {
  set_time_limit(120s)
  var rng = random.new(each(0..300))
  (count, tilt) = (6 + rng.below(5) * rng.below(2), uniform(edit rng, 0.0, tau))
  exact = if each(true, false) {
    List.filled_by(count, i => heading(tilt) * F64(i))
  } else {
    elliptic_arc(10.0, 6.0, tilt, uniform(edit rng, 0.0, tau), uniform(edit rng, 15.0, 30.0), count)
  }

  ellipse = fit_ellipse(shaken_2d(exact, 0.02, edit rng)).shape
  expect ellipse.semi_major is not :pinned(_) and ellipse.semi_minor is not :pinned(_)
}

// The points' depth over their length.
fn relative_depth(points: [V2]) -> F64 {
  along = longest_way(points)
  range_of(points.map(point => along.cross(point)))
    / range_of(points.map(point => along.dot(point)))
}

// Given how deep the points are beside their length, this fits them with a shortest arc that's just
// under ten times that, and with one that's just over.
fn is_pinned_up_to_its_limit(
  depth: F64,
  radius_with: fn(F64) -> Radius fails BadInput | NoFit,
) -> Bool {
  radius_with(9.999 * depth) is :pinned(_)
    and radius_with(10.001 * depth) is :too_uncertain(radius)
    and radius.uncertainty == F64.infinity()
}

// Exact points in two uneven clusters on a unit circle. They're flat for the arc that they span.
fn two_clusters(edit rng: Rng) -> List<V2> {
  (from, apart) = (uniform(edit rng, 0.0, tau), uniform(edit rng, 1.5, 3.0))
  (few, spread) = (rng.between(3, 9), uniform(edit rng, 0.02, 0.1))
  List.filled_by(20, i => heading(from + spread * rng.float() + if i < few { 0.0 } else { apart }))
}

test "a circle is pinned just if its points are deep enough" (seed: u32) {
  var rng = random.new(seed)
  points = two_clusters(edit rng).map(way => vec2(3.0, 4.0) + way * 5.0)
  expect is_pinned_up_to_its_limit(
    relative_depth(points),
    min_arc => fit_circle(points, Options { min_arc }).shape.radius,
  )
}

test "so is a cylinder, as seen along its axis, whether it's a washer or a rod" (seed: u32) {
  set_time_limit(120s)
  var rng = random.new(seed)
  (pose, length) = (Pose.random(edit rng), log_uniform(edit rng, 0.1, 100.0))
  section = two_clusters(edit rng)
  points = section.map(flat => pose.at(flat.x, flat.y, length * rng.float()))
  expect is_pinned_up_to_its_limit(
    relative_depth(section),
    min_arc => fit_cylinder(points, Options { min_arc }).shape.radius,
  )
}

test "so is a sphere, whose depth is across its points' best plane" (seed: u32) {
  var rng = random.new(seed)
  (pose, latitude) = (Pose.random(edit rng), uniform(edit rng, 0.0, 0.7))
  points = List.filled_by(20, _ => {
    section = heading(latitude + 0.05 * rng.float())
    around = heading(uniform(edit rng, 0.0, 4.0)) * section.x
    pose.at(around.x, around.y, section.y)
  })

  plane = fit_plane(points)
  expect is_pinned_up_to_its_limit(
    plane.form_error() / plane.shape.length,
    min_arc => fit_sphere(points, Options { min_arc }).shape.radius,
  )
}

test "so is an ellipse on ten points or fewer, by its own shortest arc" (seed: u32) {
  var rng = random.new(seed)
  (b, degrees) = (uniform(edit rng, 0.1, 2.0), uniform(edit rng, 200.0, 300.0))
  points = elliptic_arc(10.0, b, rng.normal(), rng.normal(), degrees, rng.between(6, 10))
  expect is_pinned_up_to_its_limit(relative_depth(points), min_ellipse_arc => {
    fit_ellipse(points, Options { min_ellipse_arc }).shape.semi_major
  })
}
