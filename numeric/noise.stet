// Turns the points' scatter about a fit into a 95% confidence interval.

import ./cloud { Cloud }

const normal_quantile = 1.959963984540054

// A bend stands out if the points are this many times farther from flat than from the shape. Noise
// alone gets to about 2, when a thin shape wraps around it.
const least_visible_bend = 3.0

// If a tip's radius is under this many times the noise, the fit is off by more than `bulge` says.
const least_visible_tip = 3.0

// The error of one point, in the cloud's units: its standard deviation, and its 95% half-width.
pub type Noise { deviation: F64, margin: F64 }

// `cost` is the sum of squared deviations from the cloud's shape. `known` is the standard
// deviation that the caller gave, in the caller's units, or 0.
pub fn Noise.of(cloud: Cloud, cost: F64, known: F64) -> Noise {
  least = max(known / cloud.unit, cloud.grain)
  spare = cloud.points.size - cloud.parameters

  // With no spare point the shape passes through them all, however bad they are.
  if spare <= 0 {
    deviation = if is_given(known) { least } else { F64.infinity() }
    return Noise { deviation, margin: normal_quantile * deviation }
  }

  scatter = (cost / F64(spare)).sqrt()
  Noise {
    deviation: max(scatter, least),
    margin: max(student_quantile(spare) * scatter, normal_quantile * least),
  }
}

fn is_given(known: F64) -> Bool { known > 0.0 }

// Whether the points' noise may be far more than their scatter shows, and the caller hasn't given
// it. `max_lucky` is how many points the shape can all but hit by luck.
pub fn may_hide_noise(cloud: Cloud, max_lucky: Int, known: F64) -> Bool {
  cloud.points.size <= max_lucky and not is_given(known)
}

// Returns the uncertainty of a dimension that moves by `gain` for each unit of a point's error.
pub fn Noise.uncertainty(self, gain: F64) -> F64 {
  if @margin.is_finite() and gain.is_finite() { @margin * gain } else { F64.infinity() }
}

// Returns how far outside a shape its points lie on average, since an error along a bend leaves it.
// More points don't shrink this. `curvature` is the sum over the ways that the shape bends.
pub fn Noise.bulge(self, curvature: F64) -> F64 {
  // A tip that's sharper than the noise is like a corner.
  min(0.5 * curvature * @deviation * @deviation, @deviation)
}

// `bend` is the root mean square of the points' distances from the best flat shape.
pub fn Noise.hides(self, bend: F64) -> Bool { bend < least_visible_bend * @deviation }

pub fn Noise.blurs(self, tip_radius: F64) -> Bool { tip_radius < least_visible_tip * @deviation }

// Returns the cost up to which a quite different shape explains the points as well as the best one.
// It's generous, since the best of several was picked for having the least scatter by luck.
pub fn Noise.tying_cost(self, best_cost: F64, cloud: Cloud) -> F64 {
  margin = if @margin.is_finite() { @margin } else { normal_quantile * cloud.grain }
  1.5 * best_cost + (5.0 * margin).powi(2)
}

// The 97.5th percentile of Student's t distribution.
fn student_quantile(degrees_of_freedom: Int) -> F64 {
  match degrees_of_freedom {
    1 => 12.7062
    2 => 4.3027
    3 => 3.1824
    4 => 2.7764
    else => {
      // The series 26.7.5 in Abramowitz and Stegun.
      x = 1.0 / F64(degrees_of_freedom)
      normal_quantile + x * (2.372271 + x * (2.822499 + x * (2.555850 + x * 1.589534)))
    }
  }
}
