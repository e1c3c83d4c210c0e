// A radius, which can't be read without seeing whether the points pin it down.

import ./coverage { Coverage, is_span_of, turn }
import ./estimate { Estimate }
import ./options { Options }

pub type Radius =
  | pinned(Estimate)
  // The points span too little of the shape. A tiny error of form would change the radius greatly.
  | arc_too_short(Estimate)
  // They span enough, but are too few or too scattered to fix the radius.
  | too_uncertain(Estimate)

// What's known about how well the points support a radius.
pub data Evidence {
  arc: F64,
  min_arc: F64,

  // Whether the points are so nearly flat that the fit may just be wrapped around their noise. Its
  // arc and its uncertainty can then both look good.
  is_bend_hidden: Bool,
}

pub fn judge(estimate: Estimate, evidence: Evidence, options: Options) -> Radius {
  claim identical(result.even_if_flagged(), estimate)
  claim (result is :arc_too_short(_)) == (evidence.arc < evidence.min_arc)
  claim (result is :pinned(_))
    == (not (evidence.arc < evidence.min_arc)
      and not evidence.is_bend_hidden
      and estimate.uncertainty <= options.max_relative_uncertainty * estimate.value)

  if evidence.arc < evidence.min_arc { return :arc_too_short(estimate) }

  is_precise = estimate.uncertainty <= options.max_relative_uncertainty * estimate.value
  if is_precise and not evidence.is_bend_hidden {
    :pinned(estimate)
  } else {
    :too_uncertain(estimate)
  }
}

// Returns the radius of the shape that was fitted. If it's flagged, the part's own may be far off.
pub fn Radius.even_if_flagged(self) -> Estimate {
  match self {
    :pinned(estimate) | :arc_too_short(estimate) | :too_uncertain(estimate) => estimate
  }
}

// A short arc is flagged as that, and a radius that isn't flagged is as precise as the caller
// asked.
pub spec fn Radius.respects(self, coverage: Coverage, min_arc: F64, options: Options) -> Bool {
  (self is :arc_too_short(_)) == (coverage.angle < min_arc)
    and if self is :pinned(estimate) {
      estimate.uncertainty <= options.max_relative_uncertainty * estimate.value
    } else {
      true
    }
}

// Points that all lie within too short an arc never give a radius that isn't flagged for it.
pub proof fn short_arc_is_flagged(
  radius: Radius,
  coverage: Coverage,
  bearings: [F64],
  min_arc: F64,
  options: Options,
) {
  require is_span_of(coverage.angle, bearings), radius.respects(coverage, min_arc, options)
  require any from in bearings {
    every to in bearings { turn(from, to) < min_arc }
  }

  claim radius is :arc_too_short(_)
}

pub Radius is Shown {
  fn text(self) -> Text {
    match self {
      :pinned(estimate) => "{estimate}"
      :arc_too_short(estimate) => "{estimate} (the arc is too short to trust this)"
      :too_uncertain(estimate) => "{estimate} (the points don't pin this down)"
    }
  }
}
