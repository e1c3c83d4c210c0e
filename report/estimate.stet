// Dimensions, each with the half-width of its 95% confidence interval. That's infinite if the
// points say nothing about it.

import ../numeric/cloud { V2, V3 }

// A length, or an angle in radians.
pub data Estimate { value: F64, uncertainty: F64 }

// Each coordinate has its own uncertainty.
pub data Position2 { value: V2, uncertainty: V2 }
pub data Position3 { value: V3, uncertainty: V3 }

pub fn Position2.x(self) -> Estimate { Estimate { value: @value.x, uncertainty: @uncertainty.x } }

pub fn Position2.y(self) -> Estimate { Estimate { value: @value.y, uncertainty: @uncertainty.y } }

pub fn Position3.x(self) -> Estimate { Estimate { value: @value.x, uncertainty: @uncertainty.x } }

pub fn Position3.y(self) -> Estimate { Estimate { value: @value.y, uncertainty: @uncertainty.y } }

pub fn Position3.z(self) -> Estimate { Estimate { value: @value.z, uncertainty: @uncertainty.z } }

// A unit vector whose largest component is positive. The uncertainty is an angle in radians.
pub data Direction2 { value: V2, uncertainty: F64 }
pub data Direction3 { value: V3, uncertainty: F64 }

// A fitted direction is only sure to about seven digits.
const tying_components = 1e-6

// Of a direction and its opposite, returns the one that's reported.
pub fn oriented(direction: V3) -> V3 {
  // On a diagonal, rounding mustn't choose among the components, so the first of them counts.
  least = direction.max_abs_component() - tying_components
  largest = [direction.x, direction.y].first_where(part => part.abs() >= least) else direction.z
  if largest < 0.0 { -direction } else { direction }
}

// Prints as "12.5003 ± 0.0012", with two digits of the uncertainty.
pub Estimate is Shown {
  fn text(self) -> Text {
    if not @uncertainty.is_finite() or @uncertainty <= 0.0 { return "{@value} ± {@uncertainty}" }

    places = (1.0 - @uncertainty.log10().floor()).to_int_clamped(0, 100)
    "{@value.to_fixed(places)} ± {@uncertainty.to_fixed(places)}"
  }
}
