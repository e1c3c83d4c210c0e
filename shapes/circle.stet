import ../numeric/center_search
import ../numeric/cloud { Cloud, V2 }
import ../numeric/noise { Noise }
import ../report/coverage { Coverage, of_circle }
import ../report/estimate { Position2 }
import ../report/form { Shape }
import ../report/options { Options }
import ../report/problem { NoFit }
import ../report/radius { Evidence, Radius, judge }
import ./dimensions

// A deviation is positive outside the circle.
pub data Circle { center: Position2, radius: Radius, coverage: Coverage }

pub Circle is Shape {
  Point = V2

  fn deviation(self, point: V2) -> F64 {
    (point - @center.value).length() - @radius.even_if_flagged().value
  }
}

pub fn fit(points: [V2], options: Options) -> Circle {
  claim if succeeds {
    result.radius.respects(result.coverage, options.min_arc, options)
  }

  cloud = Cloud.of_2d(points, 3)
  if cloud.is_collinear() { fail NoFit.collinear }

  solution = center_search.solve(:circle, cloud)
  if solution.model.is_flat() { fail NoFit.no_curvature }

  noise = Noise.of(cloud, solution.cost, 3, options.point_noise)
  coverage = of_circle(solution.model.bearings(cloud.points))
  evidence = Evidence {
    arc: coverage.angle,
    min_arc: options.min_arc,
    is_bend_hidden: noise.hides(cloud.spread.y),
  }

  center = dimensions.center(solution, cloud, noise)
  Circle {
    center: Position2 { value: center.value.xy(), uncertainty: center.uncertainty.xy() },
    radius: judge(dimensions.radius(solution, cloud, noise), evidence, options),
    coverage,
  }
}
