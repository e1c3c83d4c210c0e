import math { pi }
import ../numeric/cloud { Cloud, V3, are_more_than_a_line, plain_zero }
import ../numeric/directions { angle_between_axes, side_of }
import ../numeric/gauge_search
import ../numeric/hub { Hub }
import ../numeric/minimax { Goal }
import ../numeric/noise { Noise }
import ../numeric/zone_search
import ../report/bare_radius { BareRadius }
import ../report/coverage { Coverage, is_span_of, of_circle }
import ../report/estimate { Direction3, Position3, oriented }
import ../report/form { Fit, Shape }
import ../report/gauge { Gauge, is_sized_for }
import ../report/options { Options }
import ../report/problem { NoFit, NoGauge }
import ../report/radius { Radius, respects_depth }
import ../report/zone { Zone, narrower }
import ./doubts { Doubts }
import ./rivals

// A deviation is positive outside the cylinder, which has no ends.
pub data Cylinder {
  center: Position3,  // The point of the axis that's nearest to the points' centroid.
  axis: Direction3,
  radius: Radius,
  coverage: Coverage,  // Around the axis.
  length: F64,         // How much of the axis the points span.
}

pub Cylinder is Shape {
  Point = V3

  fn deviation(self, point: V3) -> F64 {
    (point - @center.value).cross(@axis.value).length() - @radius.even_if_flagged().value
  }
}

// The coverage is the shortest arc that holds the points, as seen along the reported axis.
pub spec fn Cylinder.has_coverage_of(self, points: [V3]) -> Bool {
  is_arc_about(@center.value, @axis.value, @coverage, points)
}

spec fn is_arc_about(center: V3, axis: V3, coverage: Coverage, points: [V3]) -> Bool {
  axis.unit_perpendicular() is some(x) and is_span_of(coverage.angle, points.map(point => {
    offset = point.map(plain_zero) - center
    offset.dot(axis.cross(x)).atan2(offset.dot(x))
  }))
}

pub spec fn Cylinder.flags_flat(self, points: [V3], options: Options) -> Bool {
  Cloud.for_surface(points, :cylinder) returns cloud
    and respects_depth(@radius, cloud.extents_across(@axis.value), options.min_arc)
}

pub fn fit(points: [V3], options: Options) -> Cylinder {
  claim if succeeds {
    result.radius.respects(result.coverage, options.min_arc, options)
  }

  claim if succeeds {
    result.has_coverage_of(points) and result.flags_flat(points, options)
  }

  claim if succeeds { are_more_than_a_line(points, :cylinder) }

  cloud = Cloud.for_surface(points, :cylinder)
  if cloud.is_too_narrow_for_a_surface() { fail NoFit.collinear }

  candidates = rivals.candidates(cloud, options)
  best = candidates.first() else fail NoFit.no_curvature
  noise = Noise.of(cloud, best.cost, options.point_noise)
  found = rivals.reaching(best, candidates[1..], cloud, options.point_noise)
  coverage = of_circle(bearings(points, found.center.value, found.axis.value))
  section = cloud.extents_across(found.axis.value)
  judged = Doubts.of_round(coverage, section, cloud, noise, options).judge(found, options)
  Cylinder {
    center: judged.center,
    axis: judged.axis,
    radius: judged.radius,
    coverage,
    length: cloud.extent(best.model.along),
  }
}

// Returns each point's angle around the axis.
fn bearings(points: [V3], center: V3, axis: V3) -> List<F64> {
  x = side_of(axis)
  y = axis.cross(x)
  points.map(point => {
    offset = point.map(plain_zero) - center
    offset.dot(y).atan2(offset.dot(x))
  })
}

// A cylinder that has no uncertainties. A deviation is positive outside it.
pub data BareCylinder {
  center: V3,  // The point of the axis that's nearest to the points' centroid.
  axis: V3,
  radius: BareRadius,
  coverage: Coverage,  // Around the axis.
}

pub BareCylinder is Shape {
  Point = V3

  fn deviation(self, point: V3) -> F64 {
    (point - @center).cross(@axis).length() - @radius.even_if_flagged()
  }
}

// Its coverage is about its own axis, and its flag follows from that and the least-squares one.
pub spec fn BareCylinder.is_flagged_right(
  self,
  points: [V3],
  fitted: Cylinder,
  options: Options,
) -> Bool {
  is_arc_about(@center, @axis, @coverage, points)
    and @radius.respects(@coverage, fitted.radius, options)
}

// The zone is no wider than the form error, or else it's about the fit's axis, and so has that
// width but for rounding.
pub spec fn is_narrow(zone: Zone<BareCylinder, Cylinder>) -> Bool {
  zone.width <= zone.least_squares.form_error()
    or (identical(zone.shape.center, zone.least_squares.shape.center.value)
      and identical(zone.shape.axis, zone.least_squares.shape.axis.value))
}

pub fn zone(
  points: [V3],
  take fit: Fit<Cylinder>,
  options: Options,
) -> Zone<BareCylinder, Cylinder> {
  claim if succeeds {
    result.holds(points) and is_narrow(result) and identical(result.least_squares, old fit)
  }

  claim if succeeds {
    result.shape.is_flagged_right(points, result.least_squares.shape, options)
  }

  fitted = fit.shape
  found = as_reported(zone_search.narrowest(fitted.hub(), Cloud.for_surface(points, :cylinder)))
  narrower(found, fitted.hub(), fit, points, hub => about(hub, :zone, points, fitted, options))
}

// An unflagged gauge never flatters the part. It isn't past the least-squares radius by more than
// the form error, beyond rounding: a ring no smaller, and a plug no larger.
pub spec fn is_true_to_size(gauge: Gauge<BareCylinder, Cylinder>, goal: Goal) -> Bool {
  fitted = gauge.least_squares.shape
  radius = fitted.radius.even_if_flagged().value
  rounding = 1e-14 * (fitted.center.value.max_abs_component() + radius + fitted.length)
  leeway = gauge.least_squares.form_error() + rounding
  match (gauge.shape.radius, goal) {
    (:pinned(size), :ring) => radius - size <= leeway
    (:pinned(size), :plug) => size - radius <= leeway
    else => true
  }
}

// Beyond this, an axis is nearer to lying across the part than along it.
const max_swing = pi / 4.0

// As a share of a cylinder's size and distance from the origin. In trials on perfect parts, a
// gauge's radius was off by up to a seventh of this.
const radius_rounding = 1e-14

pub fn gauge(
  points: [V3],
  goal: Goal,
  take fit: Fit<Cylinder>,
  options: Options,
) -> Gauge<BareCylinder, Cylinder> {
  claim if succeeds {
    result.is_report_on(points) and identical(result.least_squares, old fit)
  }

  claim if succeeds and goal is :plug { result.is_plug() }
  claim if succeeds and goal is :ring { result.is_ring() }
  claim if succeeds { is_true_to_size(result, goal) }
  claim if succeeds {
    result.shape.is_flagged_right(points, result.least_squares.shape, options)
  }

  hub = gauge_search.tightest(fit.shape.hub(), goal, Cloud.for_surface(points, :cylinder))
  if angle_between_axes(hub.axis, fit.shape.axis.value) > max_swing {
    if goal is :plug { fail NoGauge.slips_out }

    // A ring keeps shrinking as it tilts about a short part, which then goes through it like a coin
    // through a slot. Its radius would be too small, with nothing to say so.
    if fit.shape.radius is :pinned(_) { fail NoGauge.tips_over }
  }

  shape = about(as_reported(hub), goal, points, fit.shape, options)
  if flatters(shape.radius.even_if_flagged(), goal, fit) {
    if goal is :plug { fail NoGauge.slips_out }
    fail NoGauge.tips_over
  }

  Gauge.of(shape, points, fit)
}

// Whether a gauge of this size gains more on a pinned radius than the form error explains. It has
// then tilted into the gaps between the points, where the part is solid.
fn flatters(size: F64, goal: Goal, fit: Fit<Cylinder>) -> Bool {
  :pinned(radius) = fit.shape.radius else return false
  gain = if goal is :plug { size - radius.value } else { radius.value - size }
  scale = fit.shape.center.value.max_abs_component() + radius.value + fit.shape.length
  not (gain <= fit.form_error() + radius_rounding * scale)
}

fn about(hub: Hub, goal: Goal, points: [V3], fitted: Cylinder, options: Options) -> BareCylinder {
  claim identical(result.center, hub.center)
    and identical(result.axis, hub.axis)
    and result.is_flagged_right(points, fitted, options)
  claim is_sized_for(goal, result, points)

  (center, axis) = (hub.center, hub.axis)
  size = goal.level(points.map(point => (point - center).cross(axis).length()))
  coverage = of_circle(bearings(points, center, axis))
  BareCylinder {
    center,
    axis,
    radius: BareRadius.of(size, coverage, fitted.radius, options),
    coverage,
  }
}

fn Cylinder.hub(self) -> Hub {
  Hub { kind: :cylinder, center: @center.value, axis: @axis.value }
}

fn as_reported(hub: Hub) -> Hub { Hub { ..hub, axis: oriented(hub.axis) } }
