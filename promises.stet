// What's proved of each kind of result. Every call that returns one claims the same list from here,
// so a new promise is added once. README.md gives each in plain words, beside the name that it has
// here. Never merge one of these with the code that it checks, or one slip would change both.

import ./numeric/cloud { Cloud, Extents, V2, V3 }
import ./numeric/minimax { Goal }
import ./report/bare_radius { BareRadius }
import ./report/coverage { Coverage, is_span_of, turn }
import ./report/form { Shape }
import ./report/gauge { Gauge }
import ./report/options { Options }
import ./report/radius { Radius }
import ./report/zone { Zone }
import ./shapes/circle { BareCircle, Circle }
import ./shapes/curve { Curve, CurveZone }
import ./shapes/cylinder { BareCylinder, Cylinder }
import ./shapes/ellipse { Ellipse }
import ./shapes/line { BareLine, Line }
import ./shapes/plane { BarePlane, Plane }
import ./shapes/sphere { BareSphere, Sphere }
import ./shapes/surface { Surface, SurfaceZone }

// The shape of a least-squares fit. A line has no promises of its own, and the type Ellipse has
// more.

pub spec fn kept_by_circle(shape: Circle, points: [V2], options: Options) -> Bool {
  Cloud.for_curve(points, :circle) returns cloud
    and shape.has_coverage_of(points)
    and flags_short_arcs(shape.radius, shape.coverage, options.min_arc)
    and is_pinned_only_if_precise(shape.radius, options)
    and is_never_pinned_if_flat(shape.radius, cloud.extents(), options.min_arc)
}

// Flat points only count if they're few and their noise isn't given.
pub spec fn kept_by_ellipse(shape: Ellipse, points: [V2], options: Options) -> Bool {
  (major, minor, min_arc) = (shape.semi_major, shape.semi_minor, options.min_ellipse_arc)
  Cloud.for_curve(points, :ellipse) returns cloud
    and shape.has_coverage_of(points)
    and flags_short_arcs(major, shape.coverage, min_arc)
    and flags_short_arcs(minor, shape.coverage, min_arc)
    and is_pinned_only_if_precise(major, options)
    and is_pinned_only_if_precise(minor, options)
    and (cloud.points.size > 10
      or options.point_noise > 0.0
      or (is_never_pinned_if_flat(major, cloud.extents(), min_arc)
        and is_never_pinned_if_flat(minor, cloud.extents(), min_arc)))
}

pub spec fn kept_by_plane(shape: Plane, points: [V3]) -> Bool {
  Cloud.for_surface(points, :plane) returns cloud
    and is_wider_than_a_line(cloud.extents().length, cloud.extents().width)
    and is_wider_than_a_line(shape.length, shape.width)
}

pub spec fn kept_by_sphere(shape: Sphere, points: [V3], options: Options) -> Bool {
  Cloud.for_surface(points, :sphere) returns cloud
    and shape.has_coverage_of(points)
    and flags_short_arcs(shape.radius, shape.coverage, options.min_arc)
    and is_pinned_only_if_precise(shape.radius, options)
    and is_never_pinned_if_flat(shape.radius, cloud.extents(), options.min_arc)
    and is_wider_than_a_line(cloud.extents().length, cloud.extents().width)
}

pub spec fn kept_by_cylinder(shape: Cylinder, points: [V3], options: Options) -> Bool {
  Cloud.for_surface(points, :cylinder) returns cloud
    and shape.has_coverage_of(points)
    and flags_short_arcs(shape.radius, shape.coverage, options.min_arc)
    and is_pinned_only_if_precise(shape.radius, options)
    and is_never_pinned_if_flat(
      shape.radius,
      cloud.extents_across(shape.axis.value),
      options.min_arc,
    )
    and is_wider_than_a_line(cloud.extents().length, cloud.extents().width)
}

pub spec fn kept_by_curve(any_curve: Curve, points: [V2], options: Options) -> Bool {
  match any_curve {
    :line(_) => true
    :circle(shape) => kept_by_circle(shape, points, options)
    :ellipse(shape) => kept_by_ellipse(shape, points, options)
  }
}

pub spec fn kept_by_surface(any_surface: Surface, points: [V3], options: Options) -> Bool {
  match any_surface {
    :plane(shape) => kept_by_plane(shape, points)
    :sphere(shape) => kept_by_sphere(shape, points, options)
    :cylinder(shape) => kept_by_cylinder(shape, points, options)
  }
}

// A zone. One that's wider than the fit's form error lies just where the fit does, and so is only
// wider by rounding.

pub spec fn kept_by_line_zone(found: Zone<BareLine, Line>, points: [V2]) -> Bool {
  (shape, fitted) = (found.shape, found.least_squares.shape)
  found.holds(points)
    and (is_no_wider_than_the_fit(found) or identical(shape.direction, fitted.direction.value))
}

pub spec fn kept_by_circle_zone(
  found: Zone<BareCircle, Circle>,
  points: [V2],
  options: Options,
) -> Bool {
  (shape, fitted) = (found.shape, found.least_squares.shape)
  found.holds(points)
    and (is_no_wider_than_the_fit(found) or identical(shape.center, fitted.center.value))
    and shape.has_coverage_of(points)
    and flags_follow_the_fit(shape.radius, shape.coverage, fitted.radius, options)
}

pub spec fn kept_by_plane_zone(found: Zone<BarePlane, Plane>, points: [V3]) -> Bool {
  (shape, fitted) = (found.shape, found.least_squares.shape)
  found.holds(points)
    and (is_no_wider_than_the_fit(found) or identical(shape.normal, fitted.normal.value))
}

pub spec fn kept_by_sphere_zone(
  found: Zone<BareSphere, Sphere>,
  points: [V3],
  options: Options,
) -> Bool {
  (shape, fitted) = (found.shape, found.least_squares.shape)
  found.holds(points)
    and (is_no_wider_than_the_fit(found) or identical(shape.center, fitted.center.value))
    and shape.has_coverage_of(points)
    and flags_follow_the_fit(shape.radius, shape.coverage, fitted.radius, options)
}

pub spec fn kept_by_cylinder_zone(
  found: Zone<BareCylinder, Cylinder>,
  points: [V3],
  options: Options,
) -> Bool {
  (shape, fitted) = (found.shape, found.least_squares.shape)
  found.holds(points)
    and (is_no_wider_than_the_fit(found)
      or (identical(shape.center, fitted.center.value)
        and identical(shape.axis, fitted.axis.value)))
    and shape.has_coverage_of(points)
    and flags_follow_the_fit(shape.radius, shape.coverage, fitted.radius, options)
}

// These two also cover the fit that the zone comes with.
pub spec fn kept_by_curve_zone(judged: CurveZone, points: [V2], options: Options) -> Bool {
  match judged {
    :line(found) => kept_by_line_zone(found, points)
    :circle(found) => kept_by_circle_zone(found, points, options)
      and kept_by_circle(found.least_squares.shape, points, options)
    :least_squares_ellipse(fit) =>
      fit.is_report_on(points) and kept_by_ellipse(fit.shape, points, options)
  }
}

pub spec fn kept_by_surface_zone(judged: SurfaceZone, points: [V3], options: Options) -> Bool {
  match judged {
    :plane(found) =>
      kept_by_plane_zone(found, points) and kept_by_plane(found.least_squares.shape, points)
    :sphere(found) => kept_by_sphere_zone(found, points, options)
      and kept_by_sphere(found.least_squares.shape, points, options)
    :cylinder(found) => kept_by_cylinder_zone(found, points, options)
      and kept_by_cylinder(found.least_squares.shape, points, options)
  }
}

// A plug or a ring.

pub spec fn kept_by_circle_gauge(
  found: Gauge<BareCircle, Circle>,
  goal: Goal,
  points: [V2],
  options: Options,
) -> Bool {
  (shape, fitted) = (found.shape, found.least_squares.shape)
  found.is_report_on(points)
    and touches_from_one_side(found, goal)
    and shape.has_coverage_of(points)
    and flags_follow_the_fit(shape.radius, shape.coverage, fitted.radius, options)
}

pub spec fn kept_by_sphere_gauge(
  found: Gauge<BareSphere, Sphere>,
  goal: Goal,
  points: [V3],
  options: Options,
) -> Bool {
  (shape, fitted) = (found.shape, found.least_squares.shape)
  found.is_report_on(points)
    and touches_from_one_side(found, goal)
    and shape.has_coverage_of(points)
    and flags_follow_the_fit(shape.radius, shape.coverage, fitted.radius, options)
}

pub spec fn kept_by_cylinder_gauge(
  found: Gauge<BareCylinder, Cylinder>,
  goal: Goal,
  points: [V3],
  options: Options,
) -> Bool {
  (shape, fitted) = (found.shape, found.least_squares.shape)
  found.is_report_on(points)
    and touches_from_one_side(found, goal)
    and is_true_to_size(found, goal)
    and shape.has_coverage_of(points)
    and flags_follow_the_fit(shape.radius, shape.coverage, fitted.radius, options)
}

// The rules that those lists name.

// It's flagged as too short an arc exactly when its coverage is under the limit.
spec fn flags_short_arcs(radius: Radius, coverage: Coverage, min_arc: F64) -> Bool {
  (radius is :arc_too_short(_)) == (coverage.angle < min_arc)
}

// Points that all lie within too short an arc never give a radius that isn't flagged for it.
pub proof fn short_arc_is_flagged(
  radius: Radius,
  coverage: Coverage,
  bearings: [F64],
  min_arc: F64,
) {
  require is_span_of(coverage.angle, bearings), flags_short_arcs(radius, coverage, min_arc)
  require any from in bearings {
    every to in bearings { turn(from, to) < min_arc }
  }

  claim radius is :arc_too_short(_)
}

// A radius that isn't flagged is as precise as the caller asked.
pub spec fn is_pinned_only_if_precise(radius: Radius, options: Options) -> Bool {
  if radius is :pinned(estimate) {
    estimate.uncertainty <= options.max_relative_uncertainty * estimate.value
  } else {
    true
  }
}

// Points that are too flat never pin a radius, and don't bound it unless it's flagged for its arc.
spec fn is_never_pinned_if_flat(radius: Radius, extents: Extents, min_arc: F64) -> Bool {
  not (extents.depth < extents.length * min_arc / 10.0)
    or radius is :arc_too_short(_)
    or (radius is :too_uncertain(estimate) and estimate.uncertainty == F64.infinity())
}

// The points are at least a thousandth as wide as they're long.
spec fn is_wider_than_a_line(length: F64, width: F64) -> Bool { not (width < length / 1000.0) }

spec fn is_no_wider_than_the_fit<S: Shape, Fitted: Shape>(found: Zone<S, Fitted>) -> Bool {
  found.width <= found.least_squares.form_error()
}

spec fn touches_from_one_side<S: Shape, Fitted: Shape>(
  found: Gauge<S, Fitted>,
  goal: Goal,
) -> Bool {
  (goal is not :plug or found.is_plug()) and (goal is not :ring or found.is_ring())
}

// An unflagged gauge never flatters the part. It isn't past the least-squares radius by more than
// the form error, beyond rounding: a ring no smaller, and a plug no larger.
pub spec fn is_true_to_size(found: Gauge<BareCylinder, Cylinder>, goal: Goal) -> Bool {
  fitted = found.least_squares.shape
  radius = fitted.radius.even_if_flagged().value
  rounding = 1e-14 * (fitted.center.value.max_abs_component() + radius + fitted.length)
  leeway = found.least_squares.form_error() + rounding
  match (found.shape.radius, goal) {
    (:pinned(size), :ring) => radius - size <= leeway
    (:pinned(size), :plug) => size - radius <= leeway
    else => true
  }
}

// It's flagged just when the least-squares radius is, or its own arc is too short.
pub spec fn flags_follow_the_fit(
  radius: BareRadius,
  coverage: Coverage,
  fitted: Radius,
  options: Options,
) -> Bool {
  (radius is :pinned(_)) == (fitted is :pinned(_) and not (coverage.angle < options.min_arc))
    and (radius is :arc_too_short(_))
      == (fitted is :arc_too_short(_) or coverage.angle < options.min_arc)
}
