// A radius, which can't be read without seeing whether the points pin it down.

import ../numeric/cloud { Extents }
import ./coverage { Coverage, is_span_of, turn }
import ./estimate { Estimate }
import ./options { Options }

pub type Radius =
  | pinned(Estimate)
  // The points span too little of the shape. A tiny error of form would change the radius greatly.
  | arc_too_short(Estimate)
  // They span enough, but are too few, too scattered or too flat to fix the radius.
  | too_uncertain(Estimate)

// What's known about how well the points support a radius.
pub data Evidence {
  arc: F64,
  min_arc: F64,

  // Whether the points are so nearly flat that the fit may just be wrapped around their noise, or
  // that noise blurs an ellipse's tips. Its arc and its uncertainty can then both look good.
  is_bend_hidden: Bool,

  // Whether they're too flat to settle a radius, however small their noise seems. Errors of form
  // can then put them exactly on a wrong shape, as two short arcs in a bore are on a cylinder
  // across it.
  is_too_flat: Bool,
}

// An even arc's depth is about an eighth of its length for each radian, so one that's long enough
// clears this.
pub fn is_too_flat(extents: Extents, min_arc: F64) -> Bool {
  extents.depth < extents.length * min_arc / 10.0
}

// Returns the uncertainty to report for any of a shape's dimensions. Flat points put no bound on
// them, but an arc that's too short has its own flag, and keeps its numbers.
pub fn Evidence.widen(self, uncertainty: F64) -> F64 {
  if @is_too_flat and not (@arc < @min_arc) { F64.infinity() } else { uncertainty }
}

pub fn judge(found: Estimate, evidence: Evidence, options: Options) -> Radius {
  claim identical(result.even_if_flagged().value, found.value)
  claim identical(result.even_if_flagged().uncertainty, evidence.widen(found.uncertainty))
  claim (result is :arc_too_short(_)) == (evidence.arc < evidence.min_arc)
  claim (result is :pinned(_))
    == (not (evidence.arc < evidence.min_arc)
      and not evidence.is_bend_hidden
      and not evidence.is_too_flat
      and found.uncertainty <= options.max_relative_uncertainty * found.value)

  estimate = Estimate { ..found, uncertainty: evidence.widen(found.uncertainty) }
  if evidence.arc < evidence.min_arc { return :arc_too_short(estimate) }

  is_precise = estimate.uncertainty <= options.max_relative_uncertainty * estimate.value
  if is_precise and not evidence.is_bend_hidden and not evidence.is_too_flat {
    :pinned(estimate)
  } else {
    :too_uncertain(estimate)
  }
}

// Returns the radius of the shape that was fitted. If it's flagged, the part's own may be far off.
pub fn Radius.even_if_flagged(self) -> Estimate {
  match self {
    :pinned(estimate) | :arc_too_short(estimate) | :too_uncertain(estimate) => estimate
  }
}

// A short arc is flagged as that, and a radius that isn't flagged is as precise as the caller
// asked.
pub spec fn Radius.respects(self, coverage: Coverage, min_arc: F64, options: Options) -> Bool {
  (self is :arc_too_short(_)) == (coverage.angle < min_arc)
    and if self is :pinned(estimate) {
      estimate.uncertainty <= options.max_relative_uncertainty * estimate.value
    } else {
      true
    }
}

// Points that are too flat never pin a radius, and don't bound it unless it's flagged for its arc.
pub spec fn respects_depth(radius: Radius, extents: Extents, min_arc: F64) -> Bool {
  not (extents.depth < extents.length * min_arc / 10.0)
    or radius is :arc_too_short(_)
    or (radius is :too_uncertain(estimate) and estimate.uncertainty == F64.infinity())
}

// Points that all lie within too short an arc never give a radius that isn't flagged for it.
pub proof fn short_arc_is_flagged(
  radius: Radius,
  coverage: Coverage,
  bearings: [F64],
  min_arc: F64,
  options: Options,
) {
  require is_span_of(coverage.angle, bearings), radius.respects(coverage, min_arc, options)
  require any from in bearings {
    every to in bearings { turn(from, to) < min_arc }
  }

  claim radius is :arc_too_short(_)
}

pub Radius is Shown {
  fn text(self) -> Text {
    match self {
      :pinned(estimate) => "{estimate}"
      :arc_too_short(estimate) => "{estimate} (the arc is too short to trust this)"
      :too_uncertain(estimate) => "{estimate} (the points don't pin this down)"
    }
  }
}
