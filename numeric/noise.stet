// Turns the points' scatter about a fit into a 95% confidence interval.

import ./cloud { Cloud }

const normal_quantile = 1.959963984540054

// Returns the 95% half-width for the error of one point, in the cloud's units. `cost` is the sum of
// squared deviations from a shape that has `parameters` free numbers. `known` is the standard
// deviation that the caller gave, in the caller's units, or 0.
pub fn point_margin(cloud: Cloud, cost: F64, parameters: Int, known: F64) -> F64 {
  known_margin = normal_quantile * max(known / cloud.unit, cloud.grain)
  spare = cloud.points.size - parameters

  // With no spare point the shape passes through them all, however bad they are.
  if spare <= 0 {
    return if known > 0.0 { known_margin } else { F64.infinity() }
  }

  max(student_quantile(spare) * (cost / F64(spare)).sqrt(), known_margin)
}

// Returns the uncertainty of a dimension that moves by `gain` for each unit of a point's error.
pub fn uncertainty(margin: F64, gain: F64) -> F64 {
  if margin.is_finite() and gain.is_finite() { margin * gain } else { F64.infinity() }
}

// The 97.5th percentile of Student's t distribution.
fn student_quantile(degrees_of_freedom: Int) -> F64 {
  match degrees_of_freedom {
    1 => 12.7062
    2 => 4.3027
    3 => 3.1824
    4 => 2.7764
    else => {
      // The series 26.7.5 in Abramowitz and Stegun.
      x = 1.0 / F64(degrees_of_freedom)
      normal_quantile + x * (2.372271 + x * (2.822499 + x * (2.555850 + x * 1.589534)))
    }
  }
}
