// A radius, which can't be read without seeing whether the points pin it down.
// shapes/doubts.stet decides that.

import ./estimate { Estimate }

pub type Radius =
  | pinned(Estimate)
  // The points span too little of the shape. A tiny error of form would change the radius greatly.
  | arc_too_short(Estimate)
  // They span enough, but are too few, too scattered or too flat to fix the radius.
  | too_uncertain(Estimate)

// Returns the radius of the shape that was fitted. If it's flagged, the part's own may be far off.
pub fn Radius.even_if_flagged(self) -> Estimate {
  match self {
    :pinned(estimate) | :arc_too_short(estimate) | :too_uncertain(estimate) => estimate
  }
}

pub Radius is Shown {
  fn text(self) -> Text {
    match self {
      :pinned(estimate) => "{estimate}"
      :arc_too_short(estimate) => "{estimate} (the arc is too short to trust this)"
      :too_uncertain(estimate) => "{estimate} (the points don't pin this down)"
    }
  }
}
