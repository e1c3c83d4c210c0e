// Finds the best circle or sphere. Smooth points have one minimum, which an algebraic guess leads
// to. Rough ones can have several, so for those this also starts from centers all around them.

import math { tau }
import vectors { vec3 }
import ./cloud { Cloud, V3 }
import ./directions { hemisphere }
import ./round { Round, RoundKind }
import ./search
import ./solver { Solution }

// A false minimum needs a point that's a good part of the radius off the shape. In trials none had
// a cost under 0.2, in the cloud's units.
const max_smooth_cost = 0.02

// How far from the centroid the centers lie, in the cloud's units.
const distances = [0.2, 0.6, 1.5]

pub fn solve(kind: RoundKind, cloud: Cloud) -> Solution<Round> {
  var starts: List<Round> = [Round.flat(kind)]
  if Round.guess(kind, cloud.points, vec3(0.0, 0.0, 1.0)) is some(guess) { starts.push(guess) }
  found = search.best(starts, cloud)
  if found.cost <= max_smooth_cost { return found }

  sample = search.sample(cloud.points)
  more = centers(kind).filter_map(center => Round.best_about(kind, center, sample))
  search.improve(found, more, cloud)
}

fn centers(kind: RoundKind) -> List<V3> {
  ways = if kind is :sphere {
    hemisphere(8).flat_map(way => [way, -way].list())
  } else {
    // None is on the cloud's axes, where a start could stay on a line of symmetry.
    turns = List.filled_by(8, i => tau * (F64(i) + 0.3) / 8.0)
    turns.map(turn => vec3(turn.cos(), turn.sin(), 0.0))
  }

  distances.flat_map(distance => ways.map(way => way * distance))
}
