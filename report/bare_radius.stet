// The radius of a zone or a gauge. It has no uncertainty, but still can't be read without its flag.

import ../promises { flags_follow_the_fit }
import ./coverage { Coverage }
import ./options { Options }
import ./radius { Radius }

pub type BareRadius =
  | pinned(F64)
  // The points span too little of this shape, or of the least-squares one.
  | arc_too_short(F64)
  // They span enough, but the least-squares radius is too uncertain.
  | too_uncertain(F64)

// `coverage` is about this radius's own center or axis, and `fitted` is the least-squares radius.
pub fn BareRadius.of(
  value: F64,
  coverage: Coverage,
  fitted: Radius,
  options: Options,
) -> BareRadius {
  claim identical(result.even_if_flagged(), value)
  claim flags_follow_the_fit(result, coverage, fitted, options)

  if coverage.angle < options.min_arc { return :arc_too_short(value) }

  match fitted {
    :pinned(_) => :pinned(value)
    :arc_too_short(_) => :arc_too_short(value)
    :too_uncertain(_) => :too_uncertain(value)
  }
}

// Returns the radius of the shape that was found. If it's flagged, the part's own may be far off.
pub fn BareRadius.even_if_flagged(self) -> F64 {
  match self {
    :pinned(value) | :arc_too_short(value) | :too_uncertain(value) => value
  }
}

pub BareRadius is Shown {
  fn text(self) -> Text {
    match self {
      :pinned(value) => "{value}"
      :arc_too_short(value) => "{value} (the arc is too short to trust this)"
      :too_uncertain(value) => "{value} (the points don't pin this down)"
    }
  }
}
