import ../numeric/axis_search
import ../numeric/cloud { Cloud, V3 }
import ../numeric/noise { Noise }
import ../numeric/round { axis_gain }
import ../numeric/search
import ../report/coverage { Coverage, of_circle }
import ../report/estimate { Direction3, Position3, oriented }
import ../report/form { Shape }
import ../report/options { Options }
import ../report/problem { NoFit }
import ../report/radius { Evidence, Radius, judge }
import ./dimensions

// A deviation is positive outside the cylinder, which has no ends.
pub data Cylinder {
  center: Position3,  // The point of the axis that's nearest to the points' centroid.
  axis: Direction3,
  radius: Radius,
  coverage: Coverage,  // Around the axis.
  length: F64,         // How much of the axis the points span.
}

pub Cylinder is Shape {
  Point = V3

  fn deviation(self, point: V3) -> F64 {
    (point - @center.value).cross(@axis.value).length() - @radius.even_if_flagged().value
  }
}

pub fn fit(points: [V3], options: Options) -> Cylinder {
  claim if succeeds {
    result.radius.respects(result.coverage, options.min_arc, options)
  }

  cloud = Cloud.of(points, 5)
  if cloud.is_collinear() { fail NoFit.collinear }

  solution = search.best(axis_search.guesses(cloud), cloud)
  model = solution.model
  if model.is_flat() { fail NoFit.no_curvature }

  noise = Noise.of(cloud, solution.cost, 5, options.point_noise)
  coverage = of_circle(model.bearings(cloud.points))
  evidence = Evidence {
    arc: coverage.angle,
    min_arc: options.min_arc,
    is_bend_hidden: noise.hides(cloud.spread.z),
  }

  Cylinder {
    center: dimensions.center(solution, cloud, noise),
    axis: Direction3 {
      value: oriented(cloud.direction(model.along)),
      uncertainty: noise.uncertainty(axis_gain(solution)),
    },
    radius: judge(dimensions.radius(solution, cloud, noise), evidence, options),
    coverage,
    length: cloud.extent(model.along),
  }
}
