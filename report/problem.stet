// The reasons why a shape can't be fitted or sized.

// Fitting squares distances, so these leave room in an F64 for doing that.
pub const max_coordinate = 1e100
pub const min_spread = 1e-100

// The input is wrong, whatever the shape. `point` holds the index of the first point that has a
// coordinate that's NaN or beyond ±1e100, and `option` the name of one that's negative or NaN.
pub type BadInput = point(Int) | option(Text) | axis_hint | ball

BadInput is Shown {
  fn text(self) -> Text {
    match self {
      :point(index) => "point {index} has a coordinate that isn't a number from -1e100 to 1e100"
      :option(name) => "{name} has to be a number that isn't negative"
      :axis_hint => "axis_hint has to be a finite vector that isn't zero"
      :ball => "the ball's diameter has to be a finite number that isn't negative"
    }
  }
}

// The points are valid, but don't determine this shape. `too_few_points` holds how many it needs.
pub type NoFit = too_few_points(Int) | coincident | collinear | coplanar | no_curvature

NoFit is Shown {
  fn text(self) -> Text {
    match self {
      :too_few_points(needed) => "it takes at least {needed} points"
      :coincident => "the points are all in one place"
      :collinear => "the points lie along a straight line"
      :coplanar => "the points lie in a plane"
      :no_curvature => "no bend fits the points better than a flat shape does"
    }
  }
}

// The points have a least-squares fit, but can't hold a gauge.
pub type NoGauge =
  | not_hemmed_in  // The center or the axis could move without coming nearer to any point.
  | slips_out      // Only for a plug.
  | tips_over      // Only for a cylinder's ring.

NoGauge is Shown {
  fn text(self) -> Text {
    match self {
      :not_hemmed_in => "the points don't hem the shape in"
      :slips_out => "the plug would slip out through a gap as it grows"
      :tips_over => "the ring would tip over as it shrinks, until it lay across the part"
    }
  }
}

// The ball is valid, but the part's diameter can't be given.
pub type NoDiameter =
  | not_round      // It's a line, a plane or an ellipse.
  | arc_too_short  // The radius has this flag, which a plain number would lose.
  | too_uncertain  // The same.
  | no_part_left   // It would be zero or less.
  | not_finite     // Only for a shape that was built by hand.

NoDiameter is Shown {
  fn text(self) -> Text {
    match self {
      :not_round => "only a circle, a sphere or a cylinder has a diameter"
      :arc_too_short => "the arc is too short to give a diameter"
      :too_uncertain => "the points don't pin the diameter down"
      :no_part_left => "the ball leaves no part, since the diameter would be zero or less"
      :not_finite => "the diameter wouldn't be a finite number"
    }
  }
}
