// A plug, which is the largest shape that fits among the points, or a ring, which is the smallest
// that holds them.

import ../numeric/minimax { Goal }
import ./form { Extreme, Fit, Shape, are_extremes, are_measured }

pub type Gauge<S: Shape, Fitted: Shape> {
  pub readonly shape: S,
  pub readonly deviations: List<F64>,  // From `shape`. One for each point, in input order.

  // The worst point on each side. If several tie, it's the first of them.
  pub readonly highest: Extreme,
  pub readonly lowest: Extreme,

  pub readonly least_squares: Fit<Fitted>,
}

pub fn Gauge.of(take shape: S, points: [S.Point], take fit: Fit<Fitted>) -> Gauge<S, Fitted> {
  claim result.is_report_on(points)
  claim identical(result.shape, old shape) and identical(result.least_squares, old fit)
  claim if is_sized_for(:plug, old shape, points) { result.is_plug() }
  claim if is_sized_for(:ring, old shape, points) { result.is_ring() }

  measured = form.measure(shape, points)
  Gauge {
    shape: measured.shape,
    deviations: measured.deviations,
    highest: measured.highest,
    lowest: measured.lowest,
    least_squares: fit,
  }
}

// Measures any other point against the gauge.
pub fn Gauge.deviation_of(self, point: S.Point) -> F64 { @shape.deviation(point) }

// The deviations and the extremes are as for a fit.
pub spec fn Gauge.is_report_on(self, points: [S.Point]) -> Bool {
  are_measured(@deviations, @shape, points) and are_extremes(@highest, @lowest, @deviations)
}

// No point is inside a plug, and one touches it.
pub spec fn Gauge.is_plug(self) -> Bool {
  (every deviation in @deviations { deviation >= 0.0 }) and @lowest.deviation == 0.0
}

// No point is outside a ring, and one touches it.
pub spec fn Gauge.is_ring(self) -> Bool {
  (every deviation in @deviations { deviation <= 0.0 }) and @highest.deviation == 0.0
}

// The same of a shape that hasn't been measured yet, and so could still give a NaN.
pub spec fn is_sized_for<S: Shape>(goal: Goal, shape: S, points: [S.Point]) -> Bool {
  goal is :zone
    or ((any point in points { not (shape.deviation(point).abs() > 0.0) })
      and every point in points {
        not if goal is :plug { shape.deviation(point) < 0.0 } else { shape.deviation(point) > 0.0 }
      })
}
