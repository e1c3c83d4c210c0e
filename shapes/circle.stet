import ../numeric/center_search
import ../numeric/cloud { Cloud, V2, plain_zero }
import ../numeric/directions { bearing }
import ../numeric/hub { Hub }
import ../numeric/minimax { Goal }
import ../numeric/noise { Noise }
import ../numeric/zone_search
import ../promises {
  flags_follow_the_fit, kept_by_circle, kept_by_circle_gauge, kept_by_circle_zone,
}
import ../report/bare_radius { BareRadius }
import ../report/coverage { Coverage, is_span_of, of_circle }
import ../report/estimate { Position2 }
import ../report/form { Fit, Shape }
import ../report/gauge { Gauge, is_sized_for }
import ../report/options { Options }
import ../report/problem { NoFit }
import ../report/radius { Radius }
import ../report/zone { Zone, narrower }
import ./dimensions
import ./doubts { Doubts }
import ./gauge_limits

// A deviation is positive outside the circle.
pub data Circle { center: Position2, radius: Radius, coverage: Coverage }

pub Circle is Shape {
  Point = V2

  fn deviation(self, point: V2) -> F64 {
    (point - @center.value).length() - @radius.even_if_flagged().value
  }
}

// The coverage is the shortest arc that holds the points, as seen from the reported center.
pub spec fn Circle.has_coverage_of(self, points: [V2]) -> Bool {
  is_arc_about(@center.value, @coverage, points)
}

spec fn is_arc_about(center: V2, coverage: Coverage, points: [V2]) -> Bool {
  is_span_of(coverage.angle, points.map(point => {
    offset = point.map(plain_zero) - center
    offset.y.atan2(offset.x)
  }))
}

pub fn fit(points: [V2], options: Options) -> Circle {
  claim if succeeds { kept_by_circle(result, points, options) }

  cloud = Cloud.for_curve(points, :circle)
  if cloud.is_collinear() { fail NoFit.collinear }

  solution = center_search.solve(:circle, cloud)
  if solution.model.is_flat() { fail NoFit.no_curvature }

  noise = Noise.of(cloud, solution.cost, options.point_noise)
  found = dimensions.of_round(solution, cloud, noise)
  coverage = coverage_about(found.center.value.xy(), points)
  judged = Doubts.of_round(coverage, cloud.extents(), cloud, noise, options).judge(found, options)
  Circle { center: judged.center_2d(), radius: judged.radius, coverage }
}

fn coverage_about(center: V2, points: [V2]) -> Coverage {
  claim is_arc_about(center, result, points)

  of_circle(points.map(point => bearing(point.map(plain_zero) - center)))
}

// A circle that has no uncertainties. A deviation is positive outside it.
pub data BareCircle { center: V2, radius: BareRadius, coverage: Coverage }

pub BareCircle is Shape {
  Point = V2

  fn deviation(self, point: V2) -> F64 { (point - @center).length() - @radius.even_if_flagged() }
}

// The coverage is as for a fit, but about its own center.
pub spec fn BareCircle.has_coverage_of(self, points: [V2]) -> Bool {
  is_arc_about(@center, @coverage, points)
}

pub fn zone(points: [V2], take fit: Fit<Circle>, options: Options) -> Zone<BareCircle, Circle> {
  claim if succeeds { kept_by_circle_zone(result, points, options) }
  claim if succeeds { identical(result.least_squares, old fit) }

  fitted = fit.shape
  start = fitted.center.value
  found = zone_search.narrowest(Hub.of_circle(start), Cloud.for_curve(points, :circle)).center.xy()
  narrower(found, start, fit, points, center => about(center, :zone, points, fitted, options))
}

pub fn gauge(
  points: [V2],
  goal: Goal,
  take fit: Fit<Circle>,
  options: Options,
) -> Gauge<BareCircle, Circle> {
  claim if succeeds { kept_by_circle_gauge(result, goal, points, options) }
  claim if succeeds { identical(result.least_squares, old fit) }

  cloud = Cloud.for_curve(points, :circle)
  hub = gauge_limits.resting_hub(Hub.of_circle(fit.shape.center.value), goal, cloud)
  Gauge.of(about(hub.center.xy(), goal, points, fit.shape, options), points, fit)
}

fn about(center: V2, goal: Goal, points: [V2], fitted: Circle, options: Options) -> BareCircle {
  claim identical(result.center, center) and result.has_coverage_of(points)
  claim flags_follow_the_fit(result.radius, result.coverage, fitted.radius, options)
  claim is_sized_for(goal, result, points)

  size = goal.level(points.map(point => (point - center).length()))
  coverage = coverage_about(center, points)
  BareCircle { center, radius: BareRadius.of(size, coverage, fitted.radius, options), coverage }
}
