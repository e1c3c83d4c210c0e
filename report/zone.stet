// The narrowest zone that holds the points, as a drawing's tolerance of form means it.

import ./form { Extreme, Fit, Shape, are_extremes, are_measured }

pub type Zone<S: Shape, Fitted: Shape> {
  pub readonly width: F64,             // From one side to the other, as a drawing gives it.
  pub readonly shape: S,               // Midway between the two sides.
  pub readonly deviations: List<F64>,  // From `shape`. One for each point, in input order.

  // The worst point on each side. If several tie, it's the first of them.
  pub readonly highest: Extreme,
  pub readonly lowest: Extreme,

  pub readonly least_squares: Fit<Fitted>,
}

// Returns the zone at the place that a search found. Rounding can leave that wider than the fit's
// form error, and then it's the one at the fit's own place, which is `start`.
pub inline fn narrower<Place: Plain, S: Shape, Fitted: Shape>(
  found: Place,
  start: Place,
  take fit: Fit<Fitted>,
  points: [S.Point],
  midway_at: fn(Place) -> S,
) -> Zone<S, Fitted> {
  zone = Zone.around(midway_at(found), points, fit)
  if zone.width <= zone.least_squares.form_error() { return zone }

  Zone.around(midway_at(start), points, take zone.least_squares)
}

// The shape is only midway to within rounding, so the width comes from its worse side.
fn Zone.around(take shape: S, points: [S.Point], take fit: Fit<Fitted>) -> Zone<S, Fitted> {
  claim result.holds(points)
  claim identical(result.shape, old shape) and identical(result.least_squares, old fit)

  middle = form.measure(shape, points)
  Zone {
    width: 2.0 * middle.max_deviation(),
    shape: middle.shape,
    deviations: middle.deviations,
    highest: middle.highest,
    lowest: middle.lowest,
    least_squares: fit,
  }
}

// Measures any other point against the middle of the zone.
pub fn Zone.deviation_of(self, point: S.Point) -> F64 { @shape.deviation(point) }

// Whether every point is within `tolerance` of the middle, so that the width is at most twice that.
pub fn Zone.meets(self, tolerance: F64) -> Bool {
  claim result == every deviation in @deviations { deviation.abs() <= tolerance }

  @deviations.all(deviation => deviation.abs() <= tolerance)
}

// The deviations and the extremes are as for a fit. Every point is within half the width of the
// middle, and one is just that far.
pub spec fn Zone.holds(self, points: [S.Point]) -> Bool {
  are_measured(@deviations, @shape, points)
    and are_extremes(@highest, @lowest, @deviations)
    and any half: F64 {
      identical(@width, 2.0 * half) and is_largest(half, @deviations)
    }
}

spec fn is_largest(size: F64, deviations: [F64]) -> Bool {
  (every deviation in deviations { deviation.abs() <= size })
    and any deviation in deviations { deviation.abs() == size }
}
