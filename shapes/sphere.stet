import ../numeric/center_search
import ../numeric/cloud { Cloud, V3 }
import ../numeric/noise { Noise }
import ../report/coverage { Coverage, is_cap_of, of_sphere }
import ../report/estimate { Position3 }
import ../report/form { Shape }
import ../report/options { Options }
import ../report/problem { NoFit }
import ../report/radius { Evidence, Radius, judge }
import ./dimensions

// A deviation is positive outside the sphere.
pub data Sphere { center: Position3, radius: Radius, coverage: Coverage }

pub Sphere is Shape {
  Point = V3

  fn deviation(self, point: V3) -> F64 {
    (point - @center.value).length() - @radius.even_if_flagged().value
  }
}

// The coverage is a cap that just holds the points, as seen from the reported center.
pub spec fn Sphere.has_coverage_of(self, points: [V3]) -> Bool {
  is_cap_of(@coverage.angle, points.map(point => point - @center.value))
}

pub fn fit(points: [V3], options: Options) -> Sphere {
  claim if succeeds {
    result.radius.respects(result.coverage, options.min_arc, options)
  }

  claim if succeeds { result.has_coverage_of(points) }

  cloud = Cloud.of(points, 4)
  if cloud.is_collinear() { fail NoFit.collinear }
  if cloud.is_coplanar() { fail NoFit.coplanar }

  solution = center_search.solve(:sphere, cloud)
  if solution.model.is_flat() { fail NoFit.no_curvature }

  noise = Noise.of(cloud, solution.cost, 4, options.point_noise)
  center = dimensions.center(solution, cloud, noise)
  coverage = of_sphere(points.map(point => point - center.value))
  evidence = Evidence {
    arc: coverage.angle,
    min_arc: options.min_arc,
    is_bend_hidden: noise.hides(cloud.spread.z),
  }

  Sphere {
    center,
    radius: judge(dimensions.radius(solution, cloud, noise), evidence, options),
    coverage,
  }
}
