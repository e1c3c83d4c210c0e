// The point of an ellipse that's nearest to a given one.

import vectors { vec2 }
import ./cloud { V2 }

pub data Foot {
  phase: V2,      // The foot is (a * phase.x, b * phase.y), and this has a length of 1.
  distance: F64,  // This is positive outside the ellipse.
}

// Three or four steps are usual. Right at a cusp of the evolute it can take a few dozen.
const max_steps = 100

// The ellipse is centered on the origin, with the semi-axes `a` along x and `b` along y, and a ≥ b.
pub fn nearest(a: F64, b: F64, point: V2) -> Foot {
  folded = phase_in_first_quadrant(a, b, point.abs())
  phase = vec2(folded.x.copysign(point.x), folded.y.copysign(point.y))
  normal = vec2(b / a * phase.x, phase.y)
  Foot { phase, distance: (point - vec2(a, b) * phase).dot(normal) / normal.length() }
}

// The phase is (a x / (s + a² - b²), b y / s), for the one positive s that gives it a length of 1.
// The reciprocal of that length is concave in s, so Newton's method rises to the root from below
// and can't overshoot to the foot of another normal.
fn phase_in_first_quadrant(a: F64, b: F64, point: V2) -> V2 {
  focal = (a - b) * (a + b)
  a_x = a * point.x
  b_y = b * point.y

  // On the major axis there may be no such s, since a point near the center is nearest to the
  // sides.
  if point.y <= F64.epsilon() * b {
    cos = if a_x < focal { a_x / focal } else { 1.0 }
    return vec2(cos, (1.0 - cos * cos).sqrt())
  }

  var s = max(b_y, a_x - focal), phase = vec2(0.0, 1.0)
  for _ in 0..max_steps {
    phase = vec2(a_x / (s + focal), b_y / s)
    squared = phase.length_squared()
    excess = squared.sqrt() - 1.0
    if excess <= 2.0 * F64.epsilon() { break }
    s += excess * squared / (phase.x * phase.x / (s + focal) + phase.y * phase.y / s)
  }

  phase / phase.length()
}
