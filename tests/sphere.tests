import formfit { NoFit, Options, fit_sphere }
import math { pi }
import random
import vectors { vec2, vec3 }
import ./helpers/checks { is_about_95_percent }
import ./helpers/point_makers { Pose, V3, arc, cap, heading, reread, shaken, uniform }

fn cost(points: [V3], center: V3, radius: F64) -> F64 {
  points.sum(point => ((point - center).length() - radius).powi(2))
}

test "an exact cap is recovered, with its coverage" (seed: u32) {
  var rng = random.new(seed)
  pose = Pose.random(edit rng)
  degrees = each(5.0, 25.0, 35.0, 120.0, 180.0)
  sphere = fit_sphere(cap(pose, 12.0, degrees, 30, edit rng)).shape
  expect (sphere.center.value - pose.origin).length() < 1e-8
  expect sphere.radius.even_if_flagged().value.is_near(12.0, 1e-8)
  expect 0.999999 <= sphere.coverage.angle.to_degrees() / degrees <= 1.01
  expect sphere.coverage.fraction.is_near((1.0 - (degrees / 2.0).to_radians().cos()) / 2.0, 0.01)
  expect if degrees < 30.0 {
    sphere.radius is :arc_too_short(_)
  } else {
    sphere.radius is :pinned(_)
  }
}

test "a ball on a stem covers more than a hemisphere" {
  var rng = random.new(1)
  sphere = fit_sphere(cap(Pose.random(edit rng), 12.0, 270.0, 1000, edit rng)).shape
  expect sphere.coverage.angle.to_degrees().is_near(270.0, 2.0)
}

test "a squashed ball is high at its equator and low at its poles" {
  fit = fit_sphere([
    vec3(0.0, 0.0, 9.7),
    vec3(0.0, 0.0, -9.7),
    vec3(10.0, 0.0, 0.0),
    vec3(-10.0, 0.0, 0.0),
    vec3(0.0, 10.0, 0.0),
    vec3(0.0, -10.0, 0.0),
  ])

  // A sum of squares has 14 sure digits, so its minimum can only be placed to about 7.
  for i, deviation in [-0.2, -0.2, 0.1, 0.1, 0.1, 0.1] {
    expect fit.deviations[i].is_near(deviation, 1e-7 * 0.2)
  }
}

test "no nearby sphere fits noisy points better, and nor does the true one" (seed: u32) {
  var rng = random.new(seed)
  pose = Pose.random(edit rng)
  points =
    shaken(cap(pose, 5.0, uniform(edit rng, 20.0, 360.0), each(8, 400), edit rng), 0.02, edit rng)
  sphere = fit_sphere(points).shape
  radius = sphere.radius.even_if_flagged().value
  least = cost(points, sphere.center.value, radius)
  expect least <= cost(points, pose.origin, 5.0)
  for center in shaken(List.filled(10, sphere.center.value), 1e-4, edit rng) {
    expect least <= cost(points, center, radius + rng.normal() * 1e-4)
  }
}

test "one ring lies on many spheres, so it's refused if exact and flagged if noisy" {
  var rng = random.new(2)
  pose = Pose.random(edit rng)
  ring = arc(vec2(0.0, 0.0), 5.0, 0.0, 359.0, 2000).map(flat => pose.at(flat.x, flat.y, 0.0))
  expect fit_sphere(ring) fails NoFit.coplanar
  expect fit_sphere(shaken(ring, 0.01, edit rng)).shape.radius is :too_uncertain(_)
}

test "a sphere's uncertainties hold 19 times in 20" {
  var rng = random.new(3), radii = 0, xs = 0, zs = 0
  pose = Pose.random(edit rng)
  exact = cap(pose, 5.0, 100.0, 9, edit rng)
  for _ in 0..400 {
    sphere = fit_sphere(shaken(exact, 0.002, edit rng)).shape
    radius = sphere.radius.even_if_flagged()
    radii += Int(radius.value.is_near(5.0, radius.uncertainty))
    xs += Int(sphere.center.value.x.is_near(pose.origin.x, sphere.center.uncertainty.x))
    zs += Int(sphere.center.value.z.is_near(pose.origin.z, sphere.center.uncertainty.z))
  }

  expect [radii, xs, zs].all(is_about_95_percent)
}

test "a crowd of points at a cap's rim doesn't widen its coverage" (seed: u32) {
  var rng = random.new(seed)
  points = cap(Pose.random(edit rng), 12.0, 28.0, 10, edit rng)
  sphere = fit_sphere(points + reread(points[..1], 200)).shape
  expect sphere.coverage.angle.to_degrees().is_near(28.0, 0.28)
    and sphere.radius is :arc_too_short(_)
}

// A cap is fixed by two points on its rim or by three. The rest crowd to one side.
test "a cap just under 30° is flagged, however its points lie" (seed: u32) {
  var rng = random.new(seed)
  pose = Pose.random(edit rng)
  degrees = each(29.99, 30.01, 170.0)
  half = (degrees / 2.0).to_radians()
  rim: List<F64> = if each(true, false) {
    [0.0, pi]
  } else {
    [0.0, 3.0, uniform(edit rng, 3.2, 6.0)]
  }

  inside = List.filled_by(6, _ => (half * uniform(edit rng, 0.5, 0.999), rng.float()))
  points = (rim.map(turn => (half, turn)) + inside).map(((from_pole, turn)) => {
    around = heading(turn) * from_pole.sin()
    pose.at(12.0 * around.x, 12.0 * around.y, 12.0 * from_pole.cos())
  })

  sphere = fit_sphere(points).shape
  expect sphere.coverage.angle.to_degrees().is_near(degrees, 1e-6)
  expect (sphere.radius is :arc_too_short(_)) == (degrees < 30.0)
}

test "six points that hardly pass a hemisphere don't meet a limit of 200°" {
  points = [(-3, 6, 6), (-4, 4, -7), (-4, 7, 4), (4, -7, -4), (-8, 1, 4), (-1, 4, 8)].map(
    ((x, y, z)) => vec3(F64(x), F64(y), F64(z))
  )
  sphere = fit_sphere(points, Options { min_arc: F64(200.0).to_radians() }).shape
  expect sphere.radius is :arc_too_short(_)
  expect sphere.coverage.angle.to_degrees().is_near(180.95, 0.2)
}
