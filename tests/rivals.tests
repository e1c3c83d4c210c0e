// However many points there are, every cylinder that fits them within their noise has to be found.

import formfit { Estimate, NoFit, Options, fit_cylinder }
import random
import ./helpers/known_cylinders { Part, angle_to, crossing, reaches }
import ./helpers/point_makers { Pose, V3, shaken, sleeve }
import ./helpers/slow_models { is_one_line }

// The fit reaches the part, both with no hint and with the part's own axis as the hint.
fn finds(part: Part, points: [V3], point_noise: F64) -> Bool {
  unhinted = fit_cylinder(points, Options { point_noise }).shape
  hinted = fit_cylinder(points, Options { point_noise, axis_hint: part.pose.z }).shape
  reaches(unhinted, part, points)
    and reaches(hinted, part, points)
    and angle_to(hinted, part.pose.z) < 0.25
}

test "a cylinder that fits within the given noise is found, though another fits exactly" (
  seed: u32,
) {
  set_time_limit(120s)
  var rng = random.new(seed)
  (narrow, wide, exact) = crossing(rng.between(9, 600), edit rng)
  (lucky, other) = if rng.below(2) == 0 { (narrow, wide) } else { (wide, narrow) }
  points = shaken(exact, 1e-5 * narrow.radius, edit rng).map(point => lucky.nearest(point))
  expect finds(other, points, 1e-4 * narrow.radius)
}

// Five places lie on as many as six cylinders.
test "the part is found however often five places on it are probed" (seed: u32) {
  set_time_limit(120s)
  var rng = random.new(seed)
  part = Part { pose: Pose.random(edit rng), radius: 1.0 }
  places = sleeve(part.pose, 1.0, 3.0, 360.0, 5, edit rng)
  points = shaken(List.filled_by(rng.between(10, 600), i => places[i % 5]), 1e-8, edit rng)
  expect finds(part, points, 1e-8)
}

test "the part is told from its rivals, unless it's so slender that it's a line" (seed: u32) {
  set_time_limit(120s)
  var rng = random.new(seed)
  part = Part { pose: Pose.random(edit rng), radius: 1.0 }
  points = sleeve(part.pose, 1.0, F64(10.0).powi(rng.between(1, 6)), 360.0, 5, edit rng)
  if is_one_line(points) {
    expect fit_cylinder(points) fails NoFit.collinear
  } else {
    expect finds(part, points, 1e-8)
  }
}

// A hint gives the intervals that would hold if that cylinder were known to be the part.
test "with no hint, each interval holds the one that a hint would give" (seed: u32) {
  set_time_limit(120s)
  var rng = random.new(seed)
  (narrow, wide, exact) = crossing(rng.between(5, 20), edit rng)
  point_noise = 1e-4 * narrow.radius
  points = shaken(exact, point_noise, edit rng)
  outer = fit_cylinder(points, Options { point_noise }).shape
  for part in [narrow, wide] {
    inner = fit_cylinder(points, Options { point_noise, axis_hint: part.pose.z }).shape

    // If the hint left several, its interval is also widened on the side where there are none.
    if inner.axis.uncertainty > 0.01 { continue }
    expect holds(outer.radius.even_if_flagged(), inner.radius.even_if_flagged())
    expect holds(outer.center.x(), inner.center.x())
      and holds(outer.center.y(), inner.center.y())
      and holds(outer.center.z(), inner.center.z())
    expect holds(
      Estimate { value: 0.0, uncertainty: outer.axis.uncertainty },
      Estimate { value: angle_to(outer, inner.axis.value), uncertainty: inner.axis.uncertainty },
    )
  }
}

fn holds(outer: Estimate, inner: Estimate) -> Bool {
  (inner.value - outer.value).abs() + inner.uncertainty <= outer.uncertainty * (1.0 + 1e-9)
}
