import math { pi }
import ../numeric/cloud { V3 }
import ./problem { BadInput }

pub data Options {
  // The standard deviation of one measurement, if you know it. Uncertainties come from this or from
  // the points' own scatter, whichever gives more. With few points in a bore, it has to cover the
  // part's own form error too.
  point_noise: F64 = 0.0,

  // A radius is flagged if the points span a smaller angle than this. At 30°, an error of form
  // already changes the radius by some 30 times its own size. It's also flagged if their depth is
  // less than their length times a tenth of this.
  min_arc: F64 = pi / 6.0,

  // The same for an ellipse, whose axes depend on how the bend changes along the arc. Its depth
  // only counts with ten points or fewer, and no `point_noise`.
  min_ellipse_arc: F64 = pi / 2.0,

  // A radius is also flagged if its uncertainty is more than this share of it.
  max_relative_uncertainty: F64 = 0.05,

  // Roughly the direction of a cylinder's axis. It's only used to choose among cylinders that fit
  // about equally well.
  axis_hint: V3? = none,
}

pub fn validate(options: Options) {
  refuse_negative("point_noise", options.point_noise)
  refuse_negative("min_arc", options.min_arc)
  refuse_negative("min_ellipse_arc", options.min_ellipse_arc)
  refuse_negative("max_relative_uncertainty", options.max_relative_uncertainty)
  if options.axis_hint is some(hint) and (not hint.is_finite() or hint.max_abs_component() == 0.0) {
    fail BadInput.axis_hint
  }
}

pub fn refuse_negative(name: Str, value: F64) {
  if value.is_nan() or value < 0.0 { fail BadInput.option(name) }
}
