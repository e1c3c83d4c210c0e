// A radius, which can't be read without seeing whether the points pin it down.
// shapes/doubts.stet decides that.

import ../numeric/cloud { Extents }
import ./coverage { Coverage, is_span_of, turn }
import ./estimate { Estimate }
import ./options { Options }

pub type Radius =
  | pinned(Estimate)
  // The points span too little of the shape. A tiny error of form would change the radius greatly.
  | arc_too_short(Estimate)
  // They span enough, but are too few, too scattered or too flat to fix the radius.
  | too_uncertain(Estimate)

// Returns the radius of the shape that was fitted. If it's flagged, the part's own may be far off.
pub fn Radius.even_if_flagged(self) -> Estimate {
  match self {
    :pinned(estimate) | :arc_too_short(estimate) | :too_uncertain(estimate) => estimate
  }
}

// A short arc is flagged as that, and a radius that isn't flagged is as precise as the caller
// asked.
pub spec fn Radius.respects(self, coverage: Coverage, min_arc: F64, options: Options) -> Bool {
  (self is :arc_too_short(_)) == (coverage.angle < min_arc)
    and if self is :pinned(estimate) {
      estimate.uncertainty <= options.max_relative_uncertainty * estimate.value
    } else {
      true
    }
}

// Points that are too flat never pin a radius, and don't bound it unless it's flagged for its arc.
pub spec fn respects_depth(radius: Radius, extents: Extents, min_arc: F64) -> Bool {
  not (extents.depth < extents.length * min_arc / 10.0)
    or radius is :arc_too_short(_)
    or (radius is :too_uncertain(estimate) and estimate.uncertainty == F64.infinity())
}

// Points that all lie within too short an arc never give a radius that isn't flagged for it.
pub proof fn short_arc_is_flagged(
  radius: Radius,
  coverage: Coverage,
  bearings: [F64],
  min_arc: F64,
  options: Options,
) {
  require is_span_of(coverage.angle, bearings), radius.respects(coverage, min_arc, options)
  require any from in bearings {
    every to in bearings { turn(from, to) < min_arc }
  }

  claim radius is :arc_too_short(_)
}

pub Radius is Shown {
  fn text(self) -> Text {
    match self {
      :pinned(estimate) => "{estimate}"
      :arc_too_short(estimate) => "{estimate} (the arc is too short to trust this)"
      :too_uncertain(estimate) => "{estimate} (the points don't pin this down)"
    }
  }
}
