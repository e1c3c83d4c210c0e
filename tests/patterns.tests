// However a part is probed, the fit is at least as near to the points as the part itself is.

import formfit { fit_cylinder, fit_ellipse }
import math { tau }
import random { Rng }
import vectors { vec2 }
import ./helpers/point_makers {
  Pose, V2, elliptic_arc, heading, log_uniform, shaken, shaken_2d, uniform,
}

// The last four are crowded into one place, with a few points elsewhere that settle the shape.
type Pattern = spiral | rings | lines | patch | ring | line | two_lines

// Returns places in the unit square, whose x goes around the part and whose y goes along it.
fn places(pattern: Pattern, count: Size, edit rng: Rng) -> List<V2> {
  many = List.filled_by(count, i => {
    share = F64(i) / F64(count)
    match pattern {
      :spiral => vec2(share, share)
      :rings => vec2(share, F64(i % 3) / 2.0)
      :lines => vec2(F64(i % 3) / 3.0, share)
      :patch => vec2(rng.float(), rng.float()) * 0.003
      :ring => vec2(share, 0.0)
      :line => vec2(0.0, share)
      :two_lines => vec2(F64(i % 2) / 2.0, share)
    }
  })

  if pattern is :spiral | :rings | :lines { return many }
  many + List.filled_by(rng.between(2, 7), _ => vec2(rng.float(), rng.float()))
}

test "no pattern of probing gets a worse cylinder than the true one" {
  set_time_limit(120s)
  var rng = random.new(each(0..12))
  pattern = each(Pattern.all)
  count = each(9, 30, 1000)
  (length, turn) = (log_uniform(edit rng, 0.5, 50.0), uniform(edit rng, 0.6, tau))
  pose = Pose.random(edit rng)
  exact = places(pattern, count, edit rng).map(place => {
    around = heading(turn * place.x)
    pose.at(around.x, around.y, length * place.y)
  })

  points = shaken(exact, log_uniform(edit rng, 1e-5, 1e-3), edit rng)
  true_cost = points.sum(point => ((point - pose.origin).cross(pose.z).length() - 1.0).powi(2))
  expect fit_cylinder(points).deviations.sum(deviation => deviation * deviation) <= true_cost
}

test "no crowd of points gets a worse ellipse than the true one" {
  set_time_limit(120s)
  var rng = random.new(each(0..100))
  (b, from) = (log_uniform(edit rng, 0.5, 5.0), uniform(edit rng, 0.0, tau))
  crowd = elliptic_arc(10.0, b, 1.0, from, log_uniform(edit rng, 1.0, 30.0), each(150, 1000))
  rest = elliptic_arc(10.0, b, 1.0, from + uniform(edit rng, 0.7, 1.7), 220.0, rng.between(4, 7))
  points = shaken_2d(crowd + rest, uniform(edit rng, 0.0, 0.06) * b, edit rng)
  truth = fit_ellipse(elliptic_arc(10.0, b, 1.0, 0.0, 330.0, 12))
  true_cost = points.sum(point => truth.deviation_of(point).powi(2))
  expect fit_ellipse(points).deviations.sum(deviation => deviation * deviation) <= true_cost
}
