// The dimensions that circles, spheres and cylinders share, in the caller's frame and units.

import ../numeric/cloud { Cloud }
import ../numeric/noise { Noise }
import ../numeric/round { Round, center_gain, radius_gain }
import ../numeric/solver { Solution }
import ../report/estimate { Estimate, Position3 }

pub fn center(solution: Solution<Round>, cloud: Cloud, noise: Noise) -> Position3 {
  Position3 {
    value: cloud.position(solution.model.center()),
    uncertainty: cloud.by_coordinate(
      direction => noise.uncertainty(center_gain(solution, direction)) * cloud.unit
    ),
  }
}

// The points bulge equally all round, which swells the radius and leaves the center alone.
pub fn radius(solution: Solution<Round>, cloud: Cloud, noise: Noise) -> Estimate {
  bulge = noise.bulge(solution.model.total_curvature())
  Estimate {
    value: solution.model.radius() * cloud.unit,
    uncertainty: (noise.uncertainty(radius_gain(solution)) + bulge) * cloud.unit,
  }
}
