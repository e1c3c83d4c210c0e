// The dimensions that round shapes share, in the caller's frame and units.

import ../numeric/cloud { Cloud }
import ../numeric/noise { Noise }
import ../numeric/round { Round, axis_gain, center_gain, radius_gain }
import ../numeric/solver { Solution }
import ../report/estimate { Direction2, Direction3, Estimate, Position2, Position3, oriented }

// `Length` is an Estimate as they're found, and a Radius once doubts.stet has judged them. A circle
// and a sphere ignore `axis`. An ellipse has its major axis here, and its semi-major as `radius`.
pub data Dimensions<Length: Plain> { center: Position3, axis: Direction3, radius: Length }

// For a circle, a sphere or a cylinder.
pub fn of_round(solution: Solution<Round>, cloud: Cloud, noise: Noise) -> Dimensions<Estimate> {
  model = solution.model

  // The points bulge equally all round, which swells the radius and leaves the center alone.
  bulge = noise.bulge(model.total_curvature())
  Dimensions {
    center: Position3 {
      value: cloud.position(model.center()),
      uncertainty: cloud.by_coordinate(
        direction => noise.uncertainty(center_gain(solution, direction)) * cloud.unit
      ),
    },
    axis: Direction3 {
      value: oriented(cloud.direction(model.along)),
      uncertainty: noise.uncertainty(axis_gain(solution)),
    },
    radius: Estimate {
      value: model.radius() * cloud.unit,
      uncertainty: (noise.uncertainty(radius_gain(solution)) + bulge) * cloud.unit,
    },
  }
}

pub fn Dimensions.center_2d(self) -> Position2 {
  Position2 { value: @center.value.xy(), uncertainty: @center.uncertainty.xy() }
}

pub fn Dimensions.axis_2d(self) -> Direction2 {
  Direction2 { value: @axis.value.xy(), uncertainty: @axis.uncertainty }
}
