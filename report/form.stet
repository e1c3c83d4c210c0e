// A fitted shape, and how the points depart from it.

import math

pub trait Shape: Owned + Copy {
  type Point: Plain

  // Returns the signed perpendicular distance from the shape to a point.
  deviation(self, point: Self.Point) -> F64 uses nothing
}

// One of the points, by its index in the input.
pub data Extreme { index: Int, deviation: F64 }

pub type Fit<S: Shape> {
  pub readonly shape: S,
  pub readonly deviations: List<F64>,  // One for each point, in input order.

  // The worst point on each side. If several tie, it's the first of them.
  pub readonly highest: Extreme,
  pub readonly lowest: Extreme,
}

// Measures the caller's own points against the very shape that the caller will be given.
pub fn measure<S: Shape>(take shape: S, points: [S.Point]) -> Fit<S> {
  claim result.is_report_on(points) and identical(result.shape, old shape)

  deviations = points.map(point => shape.deviation(point))
  (highest, lowest) = extremes(deviations)
  Fit { shape, deviations, highest, lowest }
}

fn extremes(deviations: [F64]) -> (Extreme, Extreme) {
  claim are_extremes(result.0, result.1, deviations)

  if not deviations.all(deviation => deviation.is_finite()) {
    panic("the limit on coordinates keeps distances finite")
  }

  high = deviations.find_max_by(deviation => deviation) else panic("a shape needs points")
  low = deviations.find_min_by(deviation => deviation) else panic("a shape needs points")
  (
    Extreme { index: high, deviation: deviations[high] },
    Extreme { index: low, deviation: deviations[low] },
  )
}

// Measures any other point against the fitted shape.
pub fn Fit.deviation_of(self, point: S.Point) -> F64 { @shape.deviation(point) }

// The distance between the worst points on the two sides: straightness, roundness, flatness and so
// on, as measured from the least-squares shape.
pub fn Fit.form_error(self) -> F64 { @highest.deviation - @lowest.deviation }

// The distance from the shape to the point that's farthest from it.
pub fn Fit.max_deviation(self) -> F64 {
  claim if are_extremes(@highest, @lowest, @deviations) {
    (every deviation in @deviations { deviation.abs() <= result })
      and any deviation in @deviations { deviation.abs() == result }
  }

  max(@highest.deviation, -@lowest.deviation)
}

// Whether every point is within `tolerance` of the shape, on either side.
pub fn Fit.meets(self, tolerance: F64) -> Bool {
  claim result == every deviation in @deviations { deviation.abs() <= tolerance }

  @deviations.all(deviation => deviation.abs() <= tolerance)
}

pub fn Fit.rms_deviation(self) -> F64 {
  (math.dot(@deviations, @deviations) / F64(@deviations.size)).sqrt()
}

// Each point has its own deviation from the shape, in order, and the extremes are the worst of
// them, or the first of those that tie.
pub spec fn Fit.is_report_on(self, points: [S.Point]) -> Bool {
  are_measured(@deviations, @shape, points) and are_extremes(@highest, @lowest, @deviations)
}

pub spec fn are_measured<S: Shape>(deviations: [F64], shape: S, points: [S.Point]) -> Bool {
  deviations.size == points.size
    and every i in 0..points.size { identical(deviations[i], shape.deviation(points[i])) }
}

pub spec fn are_extremes(highest: Extreme, lowest: Extreme, deviations: [F64]) -> Bool {
  highest.is_among(deviations)
    and lowest.is_among(deviations)
    and (every deviation in deviations { lowest.deviation <= deviation <= highest.deviation })
    and (every i in 0..highest.index { deviations[i] < highest.deviation })
    and every i in 0..lowest.index { deviations[i] > lowest.deviation }
}

spec fn Extreme.is_among(self, deviations: [F64]) -> Bool {
  0 <= @index < deviations.size and identical(deviations[@index], @deviation)
}
