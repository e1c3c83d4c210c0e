// The best of the longest ellipses, which near the points are parabolas. If it fits about as well
// as the best ellipse does, the points don't say where the ellipse closes.

import vectors { vec2 }
import ./cloud { Cloud, V3 }
import ./oval { Oval }
import ./search
import ./solver { Model, ParameterCount, Row, Solution }

pub data Parabola { oval: Oval }

// A step is an ellipse's without its first part, which is used to hold the length at its limit.
pub Parabola is Model {
  fn parameter_count(self) -> ParameterCount { 4 }

  fn distance(self, point: V3) -> (F64, Row) {
    (distance, slopes) = @oval.distance(point)
    (distance, [slopes[1], slopes[2], slopes[3], slopes[4], 0.0])
  }

  fn moved(self, step: Row) -> Parabola? {
    Parabola { oval: try @oval.moved([-@oval.squash(), step[0], step[1], step[2], step[3]]) }
  }
}

// Starts from the parabolas that open across the cloud and along it.
pub fn solve(cloud: Cloud) -> Solution<Parabola>? {
  starts = [vec2(1.0, 0.0), vec2(0.0, 1.0)].filter_map(across => Oval.guess_parabola(cloud, across))
  search.rough_minima(starts.map(oval => Parabola { oval }), cloud).first()
}
