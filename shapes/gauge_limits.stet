// Decides every refusal of a plug or a ring on points that have a fit.

import math { pi }
import ../numeric/cloud { Cloud, V3 }
import ../numeric/directions { angle_between_axes }
import ../numeric/gauge_search { Start }
import ../numeric/hub { Hub }
import ../numeric/minimax { Goal }
import ../report/form { Fit }
import ../report/problem { NoGauge }
import ./cylinder { Cylinder }

// Beyond this, an axis is nearer to lying across the part than along it.
const max_swing = pi / 4.0

// As a share of a cylinder's size and distance from the origin. In trials on perfect parts, a
// gauge's radius was off by up to a seventh of this.
const radius_rounding = 1e-14

// Returns where any round gauge comes to rest, starting from the least-squares shape's hub.
pub fn resting_hub(fitted: Hub, goal: Goal, cloud: Cloud) -> Hub fails NoGauge {
  start = Start.of(fitted, cloud)
  if not start.is_hemmed_in(cloud) { fail :not_hemmed_in }
  start.tightest(goal, cloud) else fail :slips_out
}

// A cylinder's gauge can also gain by tilting, and so pass a part that won't assemble.
pub fn refuse_tilted(axis: V3, size: F64, goal: Goal, fit: Fit<Cylinder>) fails NoGauge {
  if swings_across(axis, goal, fit.shape) or flatters(size, goal, fit) {
    fail if goal is :plug { NoGauge.slips_out } else { NoGauge.tips_over }
  }
}

// A ring keeps shrinking as it tilts about a short part, which then goes through it like a coin
// through a slot. It's let through only if it has a flag to say that its radius may be too small.
fn swings_across(axis: V3, goal: Goal, fitted: Cylinder) -> Bool {
  (goal is :plug or fitted.radius is :pinned(_))
    and angle_between_axes(axis, fitted.axis.value) > max_swing
}

// Whether a gauge of this size gains more on a pinned radius than the form error explains. It has
// then tilted into the gaps between the points, where the part is solid.
fn flatters(size: F64, goal: Goal, fit: Fit<Cylinder>) -> Bool {
  :pinned(radius) = fit.shape.radius else return false
  gain = if goal is :plug { size - radius.value } else { radius.value - size }
  scale = fit.shape.center.value.max_abs_component() + radius.value + fit.shape.length
  not (gain <= fit.form_error() + radius_rounding * scale)
}
