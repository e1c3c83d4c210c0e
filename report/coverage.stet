// How much of a round shape the points span.

import math { tau }
import ../numeric/cap
import ../numeric/cloud { V2, V3 }
import ../numeric/directions { angle_between }

// `angle` is the opening of the smallest arc or cap that holds every point, as seen from the center
// or the axis. `fraction` is that part's share of the whole perimeter or area, from 0 to 1.
pub data Coverage { angle: F64, fraction: F64 }

// An arc that runs counterclockwise from `start`.
pub data Arc { start: F64, angle: F64 }

// Returns the whole turn, less the widest gap between the bearings. Those are from -pi to pi.
pub fn spanning_arc(take bearings: List<F64>) -> Arc {
  require not bearings.is_empty()

  var sorted = take bearings
  sorted.sort_by_int(bearing => Int.wrap(bearing.ordered_bits() ^ (1 << 63)))
  var arc = Arc { start: sorted[0], angle: sorted[sorted.size - 1] - sorted[0] }
  for i in 1..sorted.size {
    angle = tau - (sorted[i] - sorted[i - 1])
    if angle < arc.angle { arc = Arc { start: sorted[i], angle } }
  }

  arc
}

pub fn of_circle(take bearings: List<F64>) -> Coverage {
  angle = spanning_arc(bearings).angle
  Coverage { angle, fraction: angle / tau }
}

// Each phase is the (cos t, sin t) of a point (a cos t, b sin t).
pub fn of_ellipse(a: F64, b: F64, phases: [V2]) -> Coverage {
  arc = spanning_arc(phases.map(phase => phase.y.atan2(phase.x)))
  covered = elliptic_length(a, b, arc)
  gap = elliptic_length(a, b, Arc { start: arc.start + arc.angle, angle: tau - arc.angle })
  Coverage { angle: arc.angle, fraction: covered / (covered + gap) }
}

// The midpoint rule, which is good to about five digits here.
fn elliptic_length(a: F64, b: F64, arc: Arc) -> F64 {
  step = arc.angle / 512.0
  var length = 0.0
  for i in 0..512 {
    t = arc.start + step * (F64(i) + 0.5)
    length += step * (a * t.sin()).hypot(b * t.cos())
  }

  length
}

// Takes the unit vectors from the center to the points.
pub fn of_sphere(rays: [V3]) -> Coverage {
  require not rays.is_empty()

  pole = cap.pole(rays)
  half_angle = angle_between(pole, cap.farthest(pole, rays))
  Coverage { angle: 2.0 * half_angle, fraction: (half_angle / 2.0).sin().powi(2) }
}
