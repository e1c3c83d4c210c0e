// Which cylinders a hint leaves, and which of those is returned.

import formfit { Cylinder, Fit, Options, fit_cylinder }
import math { pi }
import random { Rng }
import ./helpers/known_cylinders { Part }
import ./helpers/point_makers { Pose, V3, heading, rings, shaken }

// Two rings of four lie on a bore about the pose's z axis, and on two cylinders across it. The
// noise here leaves the points exactly on the bore, and a different distance from each of the
// others.
fn two_rings(pose: Pose, edit rng: Rng) -> List<V3> {
  bore = Part { pose, radius: 12.5 }
  shaken(rings(pose, bore.radius, [0.0, 20.0], 4), 0.001, edit rng)
    .map(point => bore.nearest(point))
}

// The axes of the two that lie across the bore.
fn diagonals(pose: Pose) -> List<V3> {
  [pose.x + pose.y, pose.x - pose.y].map(axis => axis.normalize_or_zero())
}

fn is_along(fit: Fit<Cylinder>, axis: V3) -> Bool {
  fit.shape.axis.value.cross(axis).length() < 0.01
}

test "a hint only rules out an axis that's 0.2 farther from it than another" (seed: u32) {
  set_time_limit(120s)
  var rng = random.new(seed)
  pose = Pose.random(edit rng)
  points = two_rings(pose, edit rng)
  across = diagonals(pose)[0]

  // The hint is this much farther from the bore's axis than from `across`.
  lead = each(-0.21, -0.19, 0.19, 0.21)
  lean = heading(pi / 4.0 + lead / 2.0)
  hint = pose.z * lean.x + across * lean.y
  fit = fit_cylinder(points, Options { axis_hint: hint, point_noise: each(0.0, 0.001) })
  if lead.abs() < 0.2 {
    expect is_along(fit, pose.z) and fit.shape.axis.uncertainty > 1.5
    expect fit.shape.radius is :too_uncertain(radius) and radius.uncertainty > 0.8
  } else {
    expect is_along(fit, if lead > 0.0 { across } else { pose.z })
    expect fit.shape.radius is :pinned(_) and fit.shape.axis.uncertainty < 0.01
  }
}

test "a hint that leaves two cylinders gets the better one, which reaches the other" (seed: u32) {
  set_time_limit(120s)
  var rng = random.new(seed)
  pose = Pose.random(edit rng)
  points = two_rings(pose, edit rng)

  // With no noise given these two are near misses, and with it they tie.
  point_noise = each(0.0, 0.001)
  alone =
    diagonals(pose).map(axis => fit_cylinder(points, Options { axis_hint: axis, point_noise }))
  expect is_along(alone[0], diagonals(pose)[0]) and is_along(alone[1], diagonals(pose)[1])
  better = alone.min_by(fit => fit.rms_deviation()) else panic("there are two")
  between = fit_cylinder(points, Options { axis_hint: pose.x, point_noise })
  expect between.deviations == better.deviations and between.shape.axis.uncertainty > 1.5
}

test "a hint's length and sign don't matter" {
  var rng = random.new(1)
  pose = Pose.random(edit rng)
  across = diagonals(pose)[0]
  options = Options { axis_hint: across * each(-1.0, 1e-300, 1e300) }
  expect is_along(fit_cylinder(two_rings(pose, edit rng), options), across)
}
