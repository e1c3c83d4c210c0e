import ../numeric/cloud { Cloud, V3, plain_zero }
import ../numeric/directions { side_of }
import ../numeric/hub { Hub }
import ../numeric/minimax { Goal }
import ../numeric/noise { Noise }
import ../numeric/zone_search
import ../promises {
  flags_follow_the_fit, kept_by_cylinder, kept_by_cylinder_gauge, kept_by_cylinder_zone,
}
import ../report/bare_radius { BareRadius }
import ../report/coverage { Coverage, is_span_of, of_circle }
import ../report/estimate { Direction3, Position3, oriented }
import ../report/form { Fit, Shape }
import ../report/gauge { Gauge }
import ../report/options { Options }
import ../report/problem { NoFit }
import ../report/radius { Radius }
import ../report/zone { Zone, narrower }
import ./doubts { Doubts }
import ./gauge_limits
import ./rivals

// A deviation is positive outside the cylinder, which has no ends.
pub data Cylinder {
  center: Position3,  // The point of the axis that's nearest to the points' centroid.
  axis: Direction3,
  radius: Radius,
  coverage: Coverage,  // Around the axis.
  length: F64,         // How much of the axis the points span.
}

pub Cylinder is Shape {
  Point = V3

  fn deviation(self, point: V3) -> F64 {
    (point - @center.value).cross(@axis.value).length() - @radius.even_if_flagged().value
  }
}

// The coverage is the shortest arc that holds the points, as seen along the reported axis.
pub spec fn Cylinder.has_coverage_of(self, points: [V3]) -> Bool {
  is_arc_about(@center.value, @axis.value, @coverage, points)
}

spec fn is_arc_about(center: V3, axis: V3, coverage: Coverage, points: [V3]) -> Bool {
  axis.unit_perpendicular() is some(x) and is_span_of(coverage.angle, points.map(point => {
    offset = point.map(plain_zero) - center
    offset.dot(axis.cross(x)).atan2(offset.dot(x))
  }))
}

pub fn fit(points: [V3], options: Options) -> Cylinder {
  claim if succeeds { kept_by_cylinder(result, points, options) }

  cloud = Cloud.for_surface(points, :cylinder)
  if cloud.is_too_narrow_for_a_surface() { fail NoFit.collinear }

  candidates = rivals.candidates(cloud, options)
  best = candidates.first() else fail NoFit.no_curvature
  noise = Noise.of(cloud, best.cost, options.point_noise)
  found = rivals.reaching(best, candidates[1..], cloud, options.point_noise)
  coverage = coverage_about(found.center.value, found.axis.value, points)
  section = cloud.extents_across(found.axis.value)
  judged = Doubts.of_round(coverage, section, cloud, noise, options).judge(found, options)
  Cylinder {
    center: judged.center,
    axis: judged.axis,
    radius: judged.radius,
    coverage,
    length: cloud.extent(best.model.along),
  }
}

fn coverage_about(center: V3, axis: V3, points: [V3]) -> Coverage {
  claim is_arc_about(center, axis, result, points)

  x = side_of(axis)
  y = axis.cross(x)
  of_circle(points.map(point => {
    offset = point.map(plain_zero) - center
    offset.dot(y).atan2(offset.dot(x))
  }))
}

// A cylinder that has no uncertainties. A deviation is positive outside it.
pub data BareCylinder {
  center: V3,  // The point of the axis that's nearest to the points' centroid.
  axis: V3,
  radius: BareRadius,
  coverage: Coverage,  // Around the axis.
}

pub BareCylinder is Shape {
  Point = V3

  fn deviation(self, point: V3) -> F64 {
    (point - @center).cross(@axis).length() - @radius.even_if_flagged()
  }
}

// The coverage is as for a fit, but about its own axis.
pub spec fn BareCylinder.has_coverage_of(self, points: [V3]) -> Bool {
  is_arc_about(@center, @axis, @coverage, points)
}

pub fn zone(
  points: [V3],
  take fit: Fit<Cylinder>,
  options: Options,
) -> Zone<BareCylinder, Cylinder> {
  claim if succeeds { kept_by_cylinder_zone(result, points, options) }
  claim if succeeds { identical(result.least_squares, old fit) }

  fitted = fit.shape
  found = as_reported(zone_search.narrowest(fitted.hub(), Cloud.for_surface(points, :cylinder)))
  narrower(found, fitted.hub(), fit, points, hub => {
    about(hub, size_about(hub, :zone, points), points, fitted, options)
  })
}

pub fn gauge(
  points: [V3],
  goal: Goal,
  take fit: Fit<Cylinder>,
  options: Options,
) -> Gauge<BareCylinder, Cylinder> {
  claim if succeeds { kept_by_cylinder_gauge(result, goal, points, options) }
  claim if succeeds { identical(result.least_squares, old fit) }

  cloud = Cloud.for_surface(points, :cylinder)
  hub = as_reported(gauge_limits.resting_hub(fit.shape.hub(), goal, cloud))
  size = size_about(hub, goal, points)
  gauge_limits.refuse_tilted(hub.axis, size, goal, fit)
  found = Gauge.of(about(hub, size, points, fit.shape, options), points, fit)

  // Without this step, the proof needs the longer search.
  prove promises.is_true_to_size(found, goal)
  found
}

fn size_about(hub: Hub, goal: Goal, points: [V3]) -> F64 {
  goal.level(points.map(point => (point - hub.center).cross(hub.axis).length()))
}

fn about(hub: Hub, size: F64, points: [V3], fitted: Cylinder, options: Options) -> BareCylinder {
  claim identical(result.center, hub.center)
    and identical(result.axis, hub.axis)
    and identical(result.radius.even_if_flagged(), size)
    and result.has_coverage_of(points)
  claim flags_follow_the_fit(result.radius, result.coverage, fitted.radius, options)

  (center, axis) = (hub.center, hub.axis)
  coverage = coverage_about(center, axis, points)
  BareCylinder {
    center,
    axis,
    radius: BareRadius.of(size, coverage, fitted.radius, options),
    coverage,
  }
}

fn Cylinder.hub(self) -> Hub {
  Hub { kind: :cylinder, center: @center.value, axis: @axis.value }
}

fn as_reported(hub: Hub) -> Hub { Hub { ..hub, axis: oriented(hub.axis) } }
