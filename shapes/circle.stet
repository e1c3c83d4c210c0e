import ../numeric/center_search
import ../numeric/cloud { Cloud, V2, plain_zero }
import ../numeric/directions { bearing }
import ../numeric/noise { Noise }
import ../report/coverage { Coverage, is_span_of, of_circle }
import ../report/estimate { Position2 }
import ../report/form { Shape }
import ../report/options { Options }
import ../report/problem { NoFit }
import ../report/radius { Evidence, Radius, judge }
import ./dimensions

// A deviation is positive outside the circle.
pub data Circle { center: Position2, radius: Radius, coverage: Coverage }

pub Circle is Shape {
  Point = V2

  fn deviation(self, point: V2) -> F64 {
    (point - @center.value).length() - @radius.even_if_flagged().value
  }
}

// The coverage is the shortest arc that holds the points, as seen from the reported center.
pub spec fn Circle.has_coverage_of(self, points: [V2]) -> Bool {
  is_span_of(@coverage.angle, points.map(point => {
    offset = point.map(plain_zero) - @center.value
    offset.y.atan2(offset.x)
  }))
}

pub fn fit(points: [V2], options: Options) -> Circle {
  claim if succeeds {
    result.radius.respects(result.coverage, options.min_arc, options)
  }

  claim if succeeds { result.has_coverage_of(points) }

  cloud = Cloud.of_2d(points, 3)
  if cloud.is_collinear() { fail NoFit.collinear }

  solution = center_search.solve(:circle, cloud)
  if solution.model.is_flat() { fail NoFit.no_curvature }

  noise = Noise.of(cloud, solution.cost, 3, options.point_noise)
  place = dimensions.center(solution, cloud, noise)
  center = Position2 { value: place.value.xy(), uncertainty: place.uncertainty.xy() }
  coverage = of_circle(points.map(point => bearing(point.map(plain_zero) - center.value)))
  evidence = Evidence {
    arc: coverage.angle,
    min_arc: options.min_arc,
    is_bend_hidden: noise.hides(cloud.spread.y),
  }

  Circle {
    center,
    radius: judge(dimensions.radius(solution, cloud, noise), evidence, options),
    coverage,
  }
}
