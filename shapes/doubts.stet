// Decides every flag on a round shape's fit, and which of its uncertainties the points don't bound.

import ../numeric/cloud { Cloud, Extents }
import ../numeric/noise { Noise, may_hide_noise }
import ../numeric/oval { Oval }
import ../numeric/parabola { Parabola }
import ../numeric/solver { Solution }
import ../promises { is_pinned_only_if_precise }
import ../report/coverage { Coverage }
import ../report/estimate { Direction3, Estimate, Position3 }
import ../report/options { Options }
import ../report/radius { Radius }
import ./dimensions { Dimensions }

// The reasons to trust a fit less than its own uncertainties would.
pub type Doubts {
  // The points span so little that a tiny error of form would change the radius greatly.
  is_arc_short: Bool,

  // They're too flat to settle a radius, however small their noise seems. Errors of form can then
  // put them exactly on a wrong shape, as two short arcs in a bore are on a cylinder across it.
  is_too_flat: Bool,

  // They're so nearly flat that the fit may just be wrapped around their noise. Its arc and its
  // uncertainty can then both look good.
  is_bend_hidden: Bool,

  // An ellipse's tips are sharper than the noise, which rounds them off and makes the fit too long.
  has_sharp_tips: Bool = false,

  // A parabola fits about as well as the ellipse. That gives away a thin one that has hooked its
  // tips around the ends of a short noisy arc, and so looks both well covered and precise.
  may_be_open: Bool = false,

  // Noise may be what makes one of an ellipse's axes the longer, and then which it is means
  // nothing.
  may_be_a_circle: Bool = false,
}

// For a circle, a sphere or a cylinder. A cylinder's `extents` are those across its axis.
pub fn Doubts.of_round(
  coverage: Coverage,
  extents: Extents,
  cloud: Cloud,
  noise: Noise,
  options: Options,
) -> Doubts {
  Doubts {
    is_arc_short: coverage.angle < options.min_arc,
    is_too_flat: is_too_flat(extents, options.min_arc),
    is_bend_hidden: noise.hides(cloud.bend()),
  }
}

// A thin ellipse can all but hit this few points by luck, which hides their noise. With more, or
// with their noise given, flat points may be a true sliver.
const max_lucky_for_ellipse = 10

pub fn Doubts.of_ellipse(
  coverage: Coverage,
  semi_axes: (Estimate, Estimate),
  solution: Solution<Oval>,
  parabola: Solution<Parabola>?,
  cloud: Cloud,
  noise: Noise,
  options: Options,
) -> Doubts {
  (a, b) = semi_axes
  Doubts {
    is_arc_short: coverage.angle < options.min_ellipse_arc,
    is_too_flat: may_hide_noise(cloud, max_lucky_for_ellipse, options.point_noise)
      and is_too_flat(cloud.extents(), options.min_ellipse_arc),
    is_bend_hidden: noise.hides(cloud.bend()),
    has_sharp_tips: noise.blurs(solution.model.tip_radius()),
    may_be_open: solution.model.is_at_limit()
      or (parabola is some(open) and open.cost <= noise.tying_cost(solution.cost, cloud)),
    may_be_a_circle: not (a.value - b.value > a.uncertainty + b.uncertainty),
  }
}

// An even arc's depth is about an eighth of its length for each radian, so one that's long enough
// clears this.
fn is_too_flat(extents: Extents, min_arc: F64) -> Bool {
  extents.depth < extents.length * min_arc / 10.0
}

// Returns the dimensions as they're reported.
pub fn Doubts.judge(self, found: Dimensions<Estimate>, options: Options) -> Dimensions<Radius> {
  claim identical(result.center.value, found.center.value)
    and identical(result.axis.value, found.axis.value)
    and identical(result.radius, @judge_radius(found.radius, options))

  center = found.center.uncertainty.map(each => @reported(each))
  tilt = if @may_be_a_circle { F64.infinity() } else { @reported(found.axis.uncertainty) }
  Dimensions {
    center: Position3 { ..found.center, uncertainty: center },
    axis: Direction3 { ..found.axis, uncertainty: tilt },
    radius: @judge_radius(found.radius, options),
  }
}

pub fn Doubts.judge_radius(self, found: Estimate, options: Options) -> Radius {
  claim identical(result.even_if_flagged().value, found.value)
  claim identical(result.even_if_flagged().uncertainty, @reported(found.uncertainty))
  claim is_pinned_only_if_precise(result, options)
  claim (result is :arc_too_short(_)) == @is_arc_short
  claim (result is :pinned(_))
    == (not (@is_arc_short or @is_too_flat or @is_bend_hidden or @has_sharp_tips)
      and @reported(found.uncertainty) <= options.max_relative_uncertainty * found.value)

  estimate = Estimate { ..found, uncertainty: @reported(found.uncertainty) }
  if @is_arc_short { return :arc_too_short(estimate) }
  if @is_too_flat or @is_bend_hidden or @has_sharp_tips { return :too_uncertain(estimate) }

  is_precise = estimate.uncertainty <= options.max_relative_uncertainty * estimate.value
  if is_precise { :pinned(estimate) } else { :too_uncertain(estimate) }
}

// Flat points put no bound on any dimension, and nor does a curve that may not close. But flat
// points whose arc is too short have their own flag, and keep their numbers.
fn Doubts.reported(self, uncertainty: F64) -> F64 {
  if @may_be_open or (@is_too_flat and not @is_arc_short) { F64.infinity() } else { uncertainty }
}
