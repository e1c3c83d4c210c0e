// No small shift or tilt improves a zone or a gauge, and on a good part nothing does.

import formfit { circle_plug, circle_ring, circle_zone, cylinder_plug, cylinder_ring }
import formfit { cylinder_zone, sphere_plug, sphere_ring, sphere_zone }
import math { tau }
import random { Rng }
import vectors { Vec3, vec2 }
import ./helpers/point_makers {
  Pose, V2, V3, cap, cylindrical, heading, log_uniform, shaken, sleeve, uniform,
}
import ./helpers/slow_models { Goal }

// Lower is better.
fn score(goal: Goal, distances: [F64]) -> F64 {
  (least, most) = (distances.min() else panic("no points"), distances.max() else panic("no points"))
  match goal {
    :zone => most - least
    :plug => -least
    :ring => most
  }
}

fn circle_center(goal: Goal, points: [V2]) -> V2 {
  match goal {
    :zone => circle_zone(points).shape.center
    :plug => circle_plug(points).shape.center
    :ring => circle_ring(points).shape.center
  }
}

fn sphere_center(goal: Goal, points: [V3]) -> V3 {
  match goal {
    :zone => sphere_zone(points).shape.center
    :plug => sphere_plug(points).shape.center
    :ring => sphere_ring(points).shape.center
  }
}

fn cylinder(goal: Goal, points: [V3]) -> formfit.BareCylinder {
  match goal {
    :zone => cylinder_zone(points).shape
    :plug => cylinder_plug(points).shape
    :ring => cylinder_ring(points).shape
  }
}

// The best center is midway between two points, or else as far from each of one pair as from the
// other, for two pairs.
fn possible_centers(points: [V2]) -> List<V2> {
  var pairs = List<(V2, V2)>(), centers = List<V2>()
  for i, a in points { pairs += points[..i].map(b => ((a + b) / 2.0, b - a)) }
  for i, (middle, chord) in pairs {
    centers.push(middle)
    for (other_middle, other_chord) in pairs[..i] {
      slide = (other_middle - middle).dot(other_chord) / chord.perpendicular().dot(other_chord)
      centers.push(middle + chord.perpendicular() * slide)
    }
  }

  centers
}

test "a good circle's zone, plug and ring are the best of all" (seed: u32) {
  var rng = random.new(seed)
  (count, error) = (rng.between(5, 12), log_uniform(edit rng, 1e-9, 0.001))
  points = List.filled_by(count, i => {
    heading(tau * (F64(i) + 0.5 * rng.float()) / F64(count)) * (1.0 + error * rng.normal())
  })

  centers = possible_centers(points).filter(center => center.length() < 0.5)
  for goal in Goal.all {
    found = circle_center(goal, points)
    scores = centers.map(center => score(goal, points.map(point => (point - center).length())))
    best = scores.min() else panic("some are inside")

    // A plug that's held between two points can settle on either side of them.
    slack = 1e-13 + if goal is :plug { 0.01 * error } else { 0.0 }
    expect score(goal, points.map(point => (point - found).length())) <= best + slack
  }
}

// Returns the most that a random walk gains, within a millionth of where it starts. It's given a
// shift and a tilt, and goes on in any direction that has helped, so it can follow a narrow valley.
fn gain_nearby(edit rng: Rng, score_at: fn(V3, V3) -> F64) -> F64 {
  var shift = Vec3<F64>.zero(), tilt = Vec3<F64>.zero(), size = 3e-7
  first = score_at(shift, tilt)
  var best = first
  for _ in 0..300 {
    stretch = 1.0 + rng.float()
    way = shaken([shift * stretch, tilt * stretch], size * rng.float().powi(4), edit rng)
    if way.all(part => part.length() < 1e-6) and score_at(way[0], way[1]) < best {
      (shift, tilt, best) = (way[0], way[1], score_at(way[0], way[1]))
    }
  }

  first - best
}

fn is_tight_sphere(goal: Goal, points: [V3], edit rng: Rng) -> Bool {
  center = sphere_center(goal, points) catch _ { return true }
  gain_nearby(
    edit rng,
    (shift, _) => score(goal, points.map(point => (point - center - shift).length())),
  ) <= 1e-12 * (1.0 + center.length())
}

fn is_tight_cylinder(goal: Goal, points: [V3], edit rng: Rng) -> Bool {
  found = cylinder(goal, points) catch _ { return true }
  gain = gain_nearby(edit rng, (shift, tilt) => {
    axis = (found.axis + tilt).normalize_or_zero()
    score(goal, points.map(point => (point - found.center - shift).cross(axis).length()))
  })

  gain <= 1e-12 * (1.0 + found.center.length())
}

test "no small move improves a sphere's zone or gauge, however rough the points" (seed: u32) {
  var rng = random.new(seed)
  exact = cap(Pose.upright(), 1.0, uniform(edit rng, 20.0, 360.0), rng.between(5, 60), edit rng)
  points = shaken(exact, log_uniform(edit rng, 1e-6, 0.32), edit rng)
  for goal in Goal.all { expect is_tight_sphere(goal, points, edit rng) }
}

test "no small move improves a cylinder's zone or gauge, on a washer, a bore or a rod" (seed: u32) {
  set_time_limit(120s)
  var rng = random.new(seed)
  (length, degrees) = (log_uniform(edit rng, 0.01, 100.0), uniform(edit rng, 20.0, 700.0))
  exact = sleeve(Pose.upright(), 1.0, length, degrees, rng.between(6, 40), edit rng)
  points = shaken(exact, log_uniform(edit rng, 1e-6, 0.32), edit rng)
  expect is_tight_cylinder(Goal.all[rng.below(3)], points, edit rng)
}

// Both worst points are on the line of symmetry, so the width has no slope in any direction.
test "a zone doesn't stay balanced where it would narrow if pushed" {
  points = [vec2(0.0, -2.0), vec2(1.0, 1.0), vec2(0.0, 2.0), vec2(-1.0, 1.0), vec2(0.0, -1.0)]
  zone = circle_zone(points)
  expect zone.width < 0.99 and zone.shape.center.x.abs() > 0.1
}

// The ring rests on the oval's two ends at the top. It shrinks very little as it tilts about them,
// and grows fast if it shifts, so plain steps would zigzag for ever.
test "a ring gets to the bottom of a narrow valley" {
  points = List.filled_by(48, i => {
    (degrees, height) = (F64(i % 16) * 22.5, F64(i / 16))
    cylindrical(1.0 + 0.001 * ((2.0 * degrees).to_radians().cos() + height), degrees, height)
  })

  least = 1.003 / F64(1.0).hypot(0.001)
  expect cylinder_ring(points).shape.radius.even_if_flagged().is_near(least, 1e-12)
}
