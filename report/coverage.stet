// How much of a round shape the points span.

import math { tau }

// `angle` is the opening of the smallest arc or cap that holds every point, as seen from the center
// or the axis. `fraction` is that part's share of the whole perimeter or area, from 0 to 1.
pub data Coverage { angle: F64, fraction: F64 }

// An arc that runs counterclockwise from `start`.
pub data Arc { start: F64, angle: F64 }

// Returns the whole turn, less the widest gap between the bearings. Those are from -pi to pi.
pub fn spanning_arc(take bearings: List<F64>) -> Arc {
  require not bearings.is_empty()

  var sorted = take bearings
  sorted.sort_by_int(bearing => Int.wrap(bearing.ordered_bits() ^ (1 << 63)))
  var arc = Arc { start: sorted[0], angle: sorted[sorted.size - 1] - sorted[0] }
  for i in 1..sorted.size {
    angle = tau - (sorted[i] - sorted[i - 1])
    if angle < arc.angle { arc = Arc { start: sorted[i], angle } }
  }

  arc
}

pub fn of_circle(take bearings: List<F64>) -> Coverage {
  angle = spanning_arc(bearings).angle
  Coverage { angle, fraction: angle / tau }
}
