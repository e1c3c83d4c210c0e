import vectors { vec3 }
import ../numeric/cloud { Cloud, V2 }
import ../numeric/noise
import ../numeric/round { Round }
import ../numeric/search
import ../numeric/solver { Solution }
import ../report/estimate { Estimate, Position2 }
import ../report/form { Shape }
import ../report/options { Options }
import ../report/problem { NoFit }

// A deviation is positive outside the circle.
pub data Circle { center: Position2, radius: Estimate }

pub Circle is Shape {
  Point = V2

  fn deviation(self, point: V2) -> F64 { (point - @center.value).length() - @radius.value }
}

pub fn fit(points: [V2], options: Options) -> Circle {
  cloud = Cloud.of_2d(points, 3)
  if cloud.is_collinear() { fail NoFit.collinear }

  solution = solve(cloud)
  if solution.model.is_flat() { fail NoFit.no_curvature }

  margin = cloud.unit * noise.point_margin(cloud, solution.cost, 3, options.point_noise)
  center_uncertainty = cloud.by_coordinate(
    direction => noise.uncertainty(margin, round.center_gain(solution, direction))
  )
  Circle {
    center: Position2 {
      value: cloud.position(solution.model.center()).xy(),
      uncertainty: center_uncertainty.xy(),
    },
    radius: Estimate {
      value: solution.model.radius() * cloud.unit,
      uncertainty: noise.uncertainty(margin, round.radius_gain(solution)),
    },
  }
}

pub fn solve(cloud: Cloud) -> Solution<Round> {
  var starts: List<Round> = [Round.flat(:circle)]
  if Round.guess(:circle, cloud.points, vec3(0.0, 0.0, 1.0)) is some(guess) { starts.push(guess) }
  search.best(starts, cloud)
}
