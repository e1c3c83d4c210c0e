// The outcome of looking for the simplest shape that meets a tolerance.

import ./problem { BadInput, NoFit }

// A `Result` is what a shape is judged by, which is its fit or its zone.
pub data Choice<Kind: Plain, Result: Owned + Copy> {
  chosen: Result?,  // This is none if no allowed shape meets the tolerance.
  // The shapes that were tried and fell short, simplest first.
  rejected: List<Rejection<Kind, Result>>,
}

pub type Rejection<Kind: Plain, Result: Owned + Copy> =
  | out_of_tolerance(Result)
  | no_fit(Kind, NoFit)

// Tries each kind in turn, and stops at the first that meets the tolerance.
pub inline fn first_adequate<Kind: Plain, Result: Owned + Copy>(
  kinds: [Kind],
  fit: fn(Kind) -> Result fails BadInput | NoFit,
  meets_tolerance: fn(Result) -> Bool,
) -> Choice<Kind, Result> {
  var rejected = List<Rejection<Kind, Result>>()
  for kind in kinds {
    attempt = fit(kind) catch NoFit(why) {
      rejected.push(:no_fit(kind, why))
      continue
    }

    if meets_tolerance(attempt) { return Choice { chosen: attempt, rejected } }
    rejected.push(:out_of_tolerance(attempt))
  }

  Choice { chosen: none, rejected }
}
