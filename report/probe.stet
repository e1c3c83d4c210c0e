// A machine records the center of its probe's ball, which stays half a ball clear of the part.

import ./bare_radius { BareRadius }
import ./problem { BadInput, NoDiameter }

// A bore is probed inside, and a shaft outside.
pub type Side = inside | outside

// `radius` is that of the shape through the ball's centers, or none if that shape isn't round.
pub fn diameter(radius: BareRadius?, ball_diameter: F64, side: Side) -> F64
    fails BadInput | NoDiameter {
  claim if succeeds { result.is_finite() and result > 0.0 }
  claim (fails BadInput.ball) == not is_ball(ball_diameter)

  // A pinned radius gets the diameter whenever there is one, and each refusal has its true reason.
  claim if is_ball(ball_diameter) {
    match radius {
      none => fails NoDiameter.not_round
      some(:arc_too_short(_)) => fails NoDiameter.arc_too_short
      some(:too_uncertain(_)) => fails NoDiameter.too_uncertain
      some(:pinned(value)) => {
        expected = if side is :inside {
          2.0 * value + ball_diameter
        } else {
          2.0 * value - ball_diameter
        }

        if not expected.is_finite() {
          fails NoDiameter.not_finite
        } else if expected > 0.0 {
          succeeds and result == expected
        } else {
          fails NoDiameter.no_part_left
        }
      }
    }
  }

  if not ball_diameter.is_finite() or ball_diameter < 0.0 { fail BadInput.ball }

  found = radius else fail NoDiameter.not_round
  across = match found {
    :pinned(value) => 2.0 * value
    :arc_too_short(_) => fail NoDiameter.arc_too_short
    :too_uncertain(_) => fail NoDiameter.too_uncertain
  }

  size = match side {
    :inside => across + ball_diameter
    :outside => across - ball_diameter
  }

  if not size.is_finite() { fail NoDiameter.not_finite }
  if size <= 0.0 { fail NoDiameter.no_part_left }
  size
}

spec fn is_ball(size: F64) -> Bool { 0.0 <= size < F64.infinity() }

pub proof fn larger_ball_never_shrinks_a_bore(radius: BareRadius?, small: F64, large: F64) {
  require small <= large

  claim if diameter(radius, small, :inside) returns before
      and diameter(radius, large, :inside) returns after {
    after >= before
  }
}

pub proof fn larger_ball_never_grows_a_shaft(radius: BareRadius?, small: F64, large: F64) {
  require small <= large

  claim if diameter(radius, small, :outside) returns before
      and diameter(radius, large, :outside) returns after {
    after <= before
  }
}
