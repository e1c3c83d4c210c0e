// The outcome of looking for the simplest shape that meets a tolerance.

import ./form { Fit, Shape }
import ./problem { BadInput, NoFit }

pub data Choice<Kind: Plain, S: Shape> {
  chosen: Fit<S>?,                     // This is none if no allowed shape meets the tolerance.
  rejected: List<Rejection<Kind, S>>,  // The shapes that were tried and fell short, simplest first.
}

pub type Rejection<Kind: Plain, S: Shape> = out_of_tolerance(Fit<S>) | no_fit(Kind, NoFit)

// Tries each kind in turn, and stops at the first that meets the tolerance.
pub inline fn first_adequate<Kind: Plain, S: Shape>(
  kinds: [Kind],
  tolerance: F64,
  fit: fn(Kind) -> Fit<S> fails BadInput | NoFit,
) -> Choice<Kind, S> {
  var rejected = List<Rejection<Kind, S>>()
  for kind in kinds {
    attempt = fit(kind) catch NoFit(why) {
      rejected.push(:no_fit(kind, why))
      continue
    }

    if attempt.meets(tolerance) { return Choice { chosen: attempt, rejected } }
    rejected.push(:out_of_tolerance(attempt))
  }

  Choice { chosen: none, rejected }
}
