import ../numeric/center_search
import ../numeric/cloud { Cloud, V3 }
import ../numeric/hub { Hub }
import ../numeric/minimax { Goal }
import ../numeric/noise { Noise }
import ../numeric/zone_search
import ../promises {
  flags_follow_the_fit, kept_by_sphere, kept_by_sphere_gauge, kept_by_sphere_zone,
}
import ../report/bare_radius { BareRadius }
import ../report/coverage { Coverage, is_cap_of, of_sphere }
import ../report/estimate { Position3 }
import ../report/form { Fit, Shape }
import ../report/gauge { Gauge, is_sized_for }
import ../report/options { Options }
import ../report/problem { NoFit }
import ../report/radius { Radius }
import ../report/zone { Zone, narrower }
import ./dimensions
import ./doubts { Doubts }
import ./gauge_limits

// A deviation is positive outside the sphere.
pub data Sphere { center: Position3, radius: Radius, coverage: Coverage }

pub Sphere is Shape {
  Point = V3

  fn deviation(self, point: V3) -> F64 {
    (point - @center.value).length() - @radius.even_if_flagged().value
  }
}

// The coverage is a cap that just holds the points, as seen from the reported center.
pub spec fn Sphere.has_coverage_of(self, points: [V3]) -> Bool {
  is_cap_of(@coverage.angle, points.map(point => point - @center.value))
}

pub fn fit(points: [V3], options: Options) -> Sphere {
  claim if succeeds { kept_by_sphere(result, points, options) }

  cloud = Cloud.for_surface(points, :sphere)
  if cloud.is_too_narrow_for_a_surface() { fail NoFit.collinear }
  if cloud.is_coplanar() { fail NoFit.coplanar }

  solution = center_search.solve(:sphere, cloud)
  if solution.model.is_flat() { fail NoFit.no_curvature }

  noise = Noise.of(cloud, solution.cost, options.point_noise)
  found = dimensions.of_round(solution, cloud, noise)
  coverage = of_sphere(points.map(point => point - found.center.value))
  judged = Doubts.of_round(coverage, cloud.extents(), cloud, noise, options).judge(found, options)
  Sphere { center: judged.center, radius: judged.radius, coverage }
}

// A sphere that has no uncertainties. A deviation is positive outside it.
pub data BareSphere { center: V3, radius: BareRadius, coverage: Coverage }

pub BareSphere is Shape {
  Point = V3

  fn deviation(self, point: V3) -> F64 { (point - @center).length() - @radius.even_if_flagged() }
}

// The coverage is as for a fit, but about its own center.
pub spec fn BareSphere.has_coverage_of(self, points: [V3]) -> Bool {
  is_cap_of(@coverage.angle, points.map(point => point - @center))
}

pub fn zone(points: [V3], take fit: Fit<Sphere>, options: Options) -> Zone<BareSphere, Sphere> {
  claim if succeeds { kept_by_sphere_zone(result, points, options) }
  claim if succeeds { identical(result.least_squares, old fit) }

  fitted = fit.shape
  start = fitted.center.value
  found = zone_search.narrowest(Hub.of_sphere(start), Cloud.for_surface(points, :sphere)).center
  narrower(found, start, fit, points, center => about(center, :zone, points, fitted, options))
}

pub fn gauge(
  points: [V3],
  goal: Goal,
  take fit: Fit<Sphere>,
  options: Options,
) -> Gauge<BareSphere, Sphere> {
  claim if succeeds { kept_by_sphere_gauge(result, goal, points, options) }
  claim if succeeds { identical(result.least_squares, old fit) }

  cloud = Cloud.for_surface(points, :sphere)
  hub = gauge_limits.resting_hub(Hub.of_sphere(fit.shape.center.value), goal, cloud)
  Gauge.of(about(hub.center, goal, points, fit.shape, options), points, fit)
}

fn about(center: V3, goal: Goal, points: [V3], fitted: Sphere, options: Options) -> BareSphere {
  claim identical(result.center, center) and result.has_coverage_of(points)
  claim flags_follow_the_fit(result.radius, result.coverage, fitted.radius, options)
  claim is_sized_for(goal, result, points)

  size = goal.level(points.map(point => (point - center).length()))
  coverage = of_sphere(points.map(point => point - center))
  BareSphere { center, radius: BareRadius.of(size, coverage, fitted.radius, options), coverage }
}
