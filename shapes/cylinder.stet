import math { pi }
import ../numeric/axis_search
import ../numeric/cloud { Cloud, V3, are_more_than_a_line, plain_zero }
import ../numeric/directions { angle_between_axes, side_of }
import ../numeric/gauge_search
import ../numeric/hub { Hub }
import ../numeric/minimax { Goal }
import ../numeric/noise { Noise }
import ../numeric/round { Round }
import ../numeric/search
import ../numeric/solver { Solution }
import ../numeric/valley
import ../numeric/zone_search
import ../report/bare_radius { BareRadius }
import ../report/coverage { Coverage, is_span_of, of_circle }
import ../report/estimate { Direction3, Position3, oriented }
import ../report/form { Fit, Shape }
import ../report/gauge { Gauge, is_sized_for }
import ../report/options { Options }
import ../report/problem { NoFit, NoGauge }
import ../report/radius { Radius, respects_depth }
import ../report/zone { Zone, narrower }
import ./dimensions
import ./doubts { Doubts }

// A deviation is positive outside the cylinder, which has no ends.
pub data Cylinder {
  center: Position3,  // The point of the axis that's nearest to the points' centroid.
  axis: Direction3,
  radius: Radius,
  coverage: Coverage,  // Around the axis.
  length: F64,         // How much of the axis the points span.
}

pub Cylinder is Shape {
  Point = V3

  fn deviation(self, point: V3) -> F64 {
    (point - @center.value).cross(@axis.value).length() - @radius.even_if_flagged().value
  }
}

// The coverage is the shortest arc that holds the points, as seen along the reported axis.
pub spec fn Cylinder.has_coverage_of(self, points: [V3]) -> Bool {
  is_arc_about(@center.value, @axis.value, @coverage, points)
}

spec fn is_arc_about(center: V3, axis: V3, coverage: Coverage, points: [V3]) -> Bool {
  axis.unit_perpendicular() is some(x) and is_span_of(coverage.angle, points.map(point => {
    offset = point.map(plain_zero) - center
    offset.dot(axis.cross(x)).atan2(offset.dot(x))
  }))
}

pub spec fn Cylinder.flags_flat(self, points: [V3], options: Options) -> Bool {
  Cloud.for_surface(points, :cylinder) returns cloud
    and respects_depth(@radius, cloud.extents_across(@axis.value), options.min_arc)
}

// A hint only rules out an axis that's this much farther from it than another, in radians.
const hint_slack = 0.2

// This few points can't show their own noise, since a cylinder can all but hit them by luck.
const few_points = 8

// So unless their noise is given, a miss of this share of the greatest distance between them may be
// just noise.
const max_miss = 0.001

pub fn fit(points: [V3], options: Options) -> Cylinder {
  claim if succeeds {
    result.radius.respects(result.coverage, options.min_arc, options)
  }

  claim if succeeds {
    result.has_coverage_of(points) and result.flags_flat(points, options)
  }

  claim if succeeds { are_more_than_a_line(points, :cylinder) }

  cloud = Cloud.for_surface(points, :cylinder)
  if cloud.is_too_narrow_for_a_surface() { fail NoFit.collinear }

  tied = plausible(cloud, options.point_noise)
  candidates = left_by_hint(tied, options.axis_hint, cloud)
  solution = candidates.first() else fail NoFit.no_curvature
  model = solution.model
  noise = Noise.of(cloud, solution.cost, options.point_noise)
  var found = dimensions.of_round(solution, cloud, noise)

  // The part may be any of the others, so each interval has to hold theirs.
  for rival in candidates[1..] {
    its = dimensions.of_round(rival, cloud, Noise.of(cloud, rival.cost, options.point_noise))
    shift = (its.center.value - found.center.value).abs()
    growth = (its.radius.value - found.radius.value).abs()
    tilt = angle_between_axes(rival.model.along, model.along)
    found.center.uncertainty =
      found.center.uncertainty.max(shift + its.center.uncertainty.map(overhang))
    found.radius.uncertainty =
      max(found.radius.uncertainty, growth + overhang(its.radius.uncertainty))
    found.axis.uncertainty = max(found.axis.uncertainty, tilt + overhang(its.axis.uncertainty))
  }

  coverage = of_circle(bearings(points, found.center.value, found.axis.value))
  section = cloud.extents_across(found.axis.value)
  judged = Doubts.of_round(coverage, section, cloud, noise, options).judge(found, options)
  Cylinder {
    center: judged.center,
    axis: judged.axis,
    radius: judged.radius,
    coverage,
    length: cloud.extent(model.along),
  }
}

// How far to reach past a rival that has this uncertainty. One that has no bound is usually just a
// start that was slow to settle, so it's reached and no more.
fn overhang(uncertainty: F64) -> F64 {
  if uncertainty.is_finite() { uncertainty } else { 0.0 }
}

// Returns each point's angle around the axis.
fn bearings(points: [V3], center: V3, axis: V3) -> List<F64> {
  x = side_of(axis)
  y = axis.cross(x)
  points.map(point => {
    offset = point.map(plain_zero) - center
    offset.dot(y).atan2(offset.dot(x))
  })
}

// Returns the cylinders that fit about equally well, with the best first, or nothing if the best is
// flat. Common probing patterns have several: two rings of four points lie on three cylinders.
fn plausible(cloud: Cloud, point_noise: F64) -> List<Solution<Round>> {
  claim is_best_first(result)

  minima =
    search.minima(axis_search.guesses(cloud), cloud, cost => tying_cost(cost, cloud, point_noise))
  best = minima.first() else panic("there's always the flat start")

  // An exact ring lies on its plane as well as on its cylinder, and rounding mustn't choose.
  best_round = minima.first_where(each => not each.model.is_flat()) else return []
  if best_round.cost > best.cost + cloud.rounding_cost() { return [] }

  limit = tying_cost(best.cost, cloud, point_noise)
  var tied = minima.filter(each => each.cost <= limit)
  if cloud.points.size <= few_points and point_noise == 0.0 {
    tied += near_misses(minima.filter(each => each.cost > limit), cloud)
  }

  tied.retain(each => not each.model.is_flat())
  tied.sorted_by(each => each.cost)
}

fn tying_cost(best_cost: F64, cloud: Cloud, point_noise: F64) -> F64 {
  Noise.of(cloud, best_cost, point_noise).tying_cost(best_cost, cloud)
}

// Returns the cylinders whose axes are about as near to the hint as any.
fn left_by_hint(tied: [Solution<Round>], axis_hint: V3?, cloud: Cloud) -> List<Solution<Round>> {
  // A hint only picks among them, and the best of those that it leaves is still first.
  claim every kept in result {
    any each in tied { identical(kept, each) }
  }

  claim if is_best_first(tied) { is_best_first(result) }
  claim if axis_hint is none { identical(result[..], tied) }

  hint = axis_hint else return copy tied
  nearest = tied.map(each => angle_to_hint(each.model, hint, cloud)).min() else return []
  tied.filter(each => angle_to_hint(each.model, hint, cloud) <= nearest + hint_slack)
}

spec fn is_best_first(fits: [Solution<Round>]) -> Bool {
  every i in 0..fits.size {
    every j in i..fits.size { not (fits[j].cost < fits[i].cost) }
  }
}

// Follows each fit until it's the best near its own axis, and returns those that are then close to
// every point.
fn near_misses(fits: [Solution<Round>], cloud: Cloud) -> List<Solution<Round>> {
  limit = max_miss * cloud.greatest_distance()
  fits
    .map(each => valley.bottom(each.model, cloud.points))
    .filter(each => cloud.points.all(point => each.model.distance(point).0.abs() <= limit))
}

fn angle_to_hint(model: Round, hint: V3, cloud: Cloud) -> F64 {
  angle_between_axes(cloud.direction(model.along), hint / hint.max_abs_component())
}

// A cylinder that has no uncertainties. A deviation is positive outside it.
pub data BareCylinder {
  center: V3,  // The point of the axis that's nearest to the points' centroid.
  axis: V3,
  radius: BareRadius,
  coverage: Coverage,  // Around the axis.
}

pub BareCylinder is Shape {
  Point = V3

  fn deviation(self, point: V3) -> F64 {
    (point - @center).cross(@axis).length() - @radius.even_if_flagged()
  }
}

// Its coverage is about its own axis, and its flag follows from that and the least-squares one.
pub spec fn BareCylinder.is_flagged_right(
  self,
  points: [V3],
  fitted: Cylinder,
  options: Options,
) -> Bool {
  is_arc_about(@center, @axis, @coverage, points)
    and @radius.respects(@coverage, fitted.radius, options)
}

// The zone is no wider than the form error, or else it's about the fit's axis, and so has that
// width but for rounding.
pub spec fn is_narrow(zone: Zone<BareCylinder, Cylinder>) -> Bool {
  zone.width <= zone.least_squares.form_error()
    or (identical(zone.shape.center, zone.least_squares.shape.center.value)
      and identical(zone.shape.axis, zone.least_squares.shape.axis.value))
}

pub fn zone(
  points: [V3],
  take fit: Fit<Cylinder>,
  options: Options,
) -> Zone<BareCylinder, Cylinder> {
  claim if succeeds {
    result.holds(points) and is_narrow(result) and identical(result.least_squares, old fit)
  }

  claim if succeeds {
    result.shape.is_flagged_right(points, result.least_squares.shape, options)
  }

  fitted = fit.shape
  found = as_reported(zone_search.narrowest(fitted.hub(), Cloud.for_surface(points, :cylinder)))
  narrower(found, fitted.hub(), fit, points, hub => about(hub, :zone, points, fitted, options))
}

// An unflagged gauge never flatters the part. It isn't past the least-squares radius by more than
// the form error, beyond rounding: a ring no smaller, and a plug no larger.
pub spec fn is_true_to_size(gauge: Gauge<BareCylinder, Cylinder>, goal: Goal) -> Bool {
  fitted = gauge.least_squares.shape
  radius = fitted.radius.even_if_flagged().value
  rounding = 1e-14 * (fitted.center.value.max_abs_component() + radius + fitted.length)
  leeway = gauge.least_squares.form_error() + rounding
  match (gauge.shape.radius, goal) {
    (:pinned(size), :ring) => radius - size <= leeway
    (:pinned(size), :plug) => size - radius <= leeway
    else => true
  }
}

// Beyond this, an axis is nearer to lying across the part than along it.
const max_swing = pi / 4.0

// As a share of a cylinder's size and distance from the origin. In trials on perfect parts, a
// gauge's radius was off by up to a seventh of this.
const radius_rounding = 1e-14

pub fn gauge(
  points: [V3],
  goal: Goal,
  take fit: Fit<Cylinder>,
  options: Options,
) -> Gauge<BareCylinder, Cylinder> {
  claim if succeeds {
    result.is_report_on(points) and identical(result.least_squares, old fit)
  }

  claim if succeeds and goal is :plug { result.is_plug() }
  claim if succeeds and goal is :ring { result.is_ring() }
  claim if succeeds { is_true_to_size(result, goal) }
  claim if succeeds {
    result.shape.is_flagged_right(points, result.least_squares.shape, options)
  }

  hub = gauge_search.tightest(fit.shape.hub(), goal, Cloud.for_surface(points, :cylinder))
  if angle_between_axes(hub.axis, fit.shape.axis.value) > max_swing {
    if goal is :plug { fail NoGauge.slips_out }

    // A ring keeps shrinking as it tilts about a short part, which then goes through it like a coin
    // through a slot. Its radius would be too small, with nothing to say so.
    if fit.shape.radius is :pinned(_) { fail NoGauge.tips_over }
  }

  shape = about(as_reported(hub), goal, points, fit.shape, options)
  if flatters(shape.radius.even_if_flagged(), goal, fit) {
    if goal is :plug { fail NoGauge.slips_out }
    fail NoGauge.tips_over
  }

  Gauge.of(shape, points, fit)
}

// Whether a gauge of this size gains more on a pinned radius than the form error explains. It has
// then tilted into the gaps between the points, where the part is solid.
fn flatters(size: F64, goal: Goal, fit: Fit<Cylinder>) -> Bool {
  :pinned(radius) = fit.shape.radius else return false
  gain = if goal is :plug { size - radius.value } else { radius.value - size }
  scale = fit.shape.center.value.max_abs_component() + radius.value + fit.shape.length
  not (gain <= fit.form_error() + radius_rounding * scale)
}

fn about(hub: Hub, goal: Goal, points: [V3], fitted: Cylinder, options: Options) -> BareCylinder {
  claim identical(result.center, hub.center)
    and identical(result.axis, hub.axis)
    and result.is_flagged_right(points, fitted, options)
  claim is_sized_for(goal, result, points)

  (center, axis) = (hub.center, hub.axis)
  size = goal.level(points.map(point => (point - center).cross(axis).length()))
  coverage = of_circle(bearings(points, center, axis))
  BareCylinder {
    center,
    axis,
    radius: BareRadius.of(size, coverage, fitted.radius, options),
    coverage,
  }
}

fn Cylinder.hub(self) -> Hub {
  Hub { kind: :cylinder, center: @center.value, axis: @axis.value }
}

fn as_reported(hub: Hub) -> Hub { Hub { ..hub, axis: oriented(hub.axis) } }
