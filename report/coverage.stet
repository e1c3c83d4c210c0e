// How much of a round shape the points span.

import math { pi, tau }
import ../numeric/cap
import ../numeric/cloud { V3 }
import ../numeric/directions { angle_between }

// `angle` is the opening of the smallest arc or cap that holds every point, as seen from the center
// or the axis. `fraction` is that part's share of the whole perimeter or area, from 0 to 1.
pub data Coverage { angle: F64, fraction: F64 }

// An arc that runs counterclockwise from `start`.
data Arc { start: F64, angle: F64 }

// The angle is that of the shortest arc that holds all the bearings. Some arc that long holds them,
// but for rounding, and no shorter one does.
pub spec fn is_span_of(angle: F64, bearings: [F64]) -> Bool {
  (any from in bearings {
    every to in bearings { turn(from, to) <= angle + 1e-12 }
  }) and every from in bearings { needs_arc(from, angle, bearings) }
}

// An arc that starts at `from` has to be at least this long to hold all the bearings.
spec fn needs_arc(from: F64, angle: F64, bearings: [F64]) -> Bool {
  any to in bearings { turn(from, to) >= angle }
}

// The angle counterclockwise from one bearing to another.
pub spec fn turn(from: F64, to: F64) -> F64 {
  if from <= to { to - from } else { tau - (from - to) }
}

fn spanning_arc(take bearings: List<F64>) -> Arc {
  require not bearings.is_empty(), bearings.all(bearing => -pi <= bearing <= pi)
  claim is_span_of(result.angle, old bearings)

  var sorted = take bearings
  sorted.sort_by_int(bearing => Int.wrap(bearing.ordered_bits() ^ (1 << 63)))
  prove every bearing in sorted { -pi <= bearing <= pi }
  arc = around_widest_gap(sorted)
  proof order_is_ignored(arc.angle, sorted, old bearings)
  arc
}

// Returns the whole turn, less the widest gap between the bearings.
fn around_widest_gap(sorted: [F64]) -> Arc {
  proved require sorted.size > 0, is_in_order(sorted)
  proved require every bearing in sorted { -pi <= bearing <= pi }
  claim is_span_of(result.angle, sorted)

  last = sorted[sorted.size - 1]
  var arc = Arc { start: sorted[0], angle: last - sorted[0] }
  prove every from in sorted {
    if from <= sorted[0] { turn(from, last) >= arc.angle }
  }

  for i in 1..sorted.size {
    invariant 0.0 <= arc.angle <= tau
    invariant any from in sorted { identical(from, arc.start) }
    invariant every to in sorted { turn(arc.start, to) <= arc.angle + 1e-12 }
    invariant every k in 0..sorted.size {
      if sorted[k] <= sorted[i - 1] { needs_arc(sorted[k], arc.angle, sorted) }
    }

    angle = tau - (sorted[i] - sorted[i - 1])
    prove every k in 0..sorted.size {
      if sorted[i - 1] < sorted[k] <= sorted[i] { turn(sorted[k], sorted[i - 1]) >= angle }
    }

    if angle < arc.angle { arc = Arc { start: sorted[i], angle } }
  }

  arc
}

spec fn is_in_order(bearings: [F64]) -> Bool {
  every i in 0..bearings.size {
    every j in i..bearings.size { bearings[i] <= bearings[j] }
  }
}

proof fn order_is_ignored(angle: F64, these: [F64], those: [F64]) {
  require is_span_of(angle, these)
  require every a in these {
    any b in those { identical(a, b) }
  }

  require every a in those {
    any b in these { identical(a, b) }
  }

  claim is_span_of(angle, those)
}

// Takes each point's angle around the center, from -pi to pi.
pub fn of_circle(take bearings: List<F64>) -> Coverage {
  claim is_span_of(result.angle, old bearings)

  angle = spanning_arc(bearings).angle
  Coverage { angle, fraction: angle / tau }
}

// Takes the t of each point's foot (a cos t, b sin t), from -pi to pi.
pub fn of_ellipse(a: F64, b: F64, take bearings: List<F64>) -> Coverage {
  claim is_span_of(result.angle, old bearings)

  arc = spanning_arc(bearings)
  covered = elliptic_length(a, b, arc)
  gap = elliptic_length(a, b, Arc { start: arc.start + arc.angle, angle: tau - arc.angle })
  Coverage { angle: arc.angle, fraction: covered / (covered + gap) }
}

// The midpoint rule, which is good to about five digits here.
fn elliptic_length(a: F64, b: F64, arc: Arc) -> F64 {
  step = arc.angle / 512.0
  var length = 0.0
  for i in 0..512 {
    t = arc.start + step * (F64(i) + 0.5)
    length += step * (a * t.sin()).hypot(b * t.cos())
  }

  length
}

// Takes the vectors from the center to the points.
pub fn of_sphere(offsets: [V3]) -> Coverage {
  claim is_cap_of(result.angle, offsets)

  way = cap.pole(offsets.filter_map(offset => offset.normalize()))
  pole = way.normalize() else panic("a pole has a direction")
  half_angle =
    offsets.map(offset => angle_between(pole, offset)).max() else panic("there are points")
  Coverage { angle: 2.0 * half_angle, fraction: (half_angle / 2.0).sin().powi(2) }
}

// Some cap that opens this wide holds all the offsets, and has one on its rim. This doesn't say
// that it's the smallest.
pub spec fn is_cap_of(angle: F64, offsets: [V3]) -> Bool {
  any way: V3 {
    any half_angle: F64 {
      identical(angle, 2.0 * half_angle) and is_half_of_cap(half_angle, way, offsets)
    }
  }
}

spec fn is_half_of_cap(half_angle: F64, way: V3, offsets: [V3]) -> Bool {
  way.normalize() is some(pole)
    and identical(offsets.map(offset => angle_between(pole, offset)).max(), some(half_angle))
}
