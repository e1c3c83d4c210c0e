// What's proved of each kind of result. Every call that returns one claims the same list from here,
// so a new promise is added once. README.md gives each in plain words, beside the name that it has
// here, and in the same order. These must share no rule with the code that they check.

import ./numeric/cloud { Cloud, Extents, V2, V3 }
import ./report/coverage { Coverage, is_span_of, turn }
import ./report/options { Options }
import ./report/radius { Radius }
import ./shapes/circle { Circle }
import ./shapes/curve { Curve }
import ./shapes/cylinder { Cylinder }
import ./shapes/ellipse { Ellipse }
import ./shapes/plane { Plane }
import ./shapes/sphere { Sphere }
import ./shapes/surface { Surface }

// The shape of a least-squares fit. A line has no promises of its own, and the type Ellipse has
// more.

pub spec fn kept_by_circle(shape: Circle, points: [V2], options: Options) -> Bool {
  Cloud.for_curve(points, :circle) returns cloud
    and shape.has_coverage_of(points)
    and flags_short_arcs(shape.radius, shape.coverage, options.min_arc)
    and is_pinned_only_if_precise(shape.radius, options)
    and is_never_pinned_if_flat(shape.radius, cloud.extents(), options.min_arc)
}

// Flat points only count if they're few and their noise isn't given.
pub spec fn kept_by_ellipse(shape: Ellipse, points: [V2], options: Options) -> Bool {
  (major, minor, min_arc) = (shape.semi_major, shape.semi_minor, options.min_ellipse_arc)
  Cloud.for_curve(points, :ellipse) returns cloud
    and shape.has_coverage_of(points)
    and flags_short_arcs(major, shape.coverage, min_arc)
    and flags_short_arcs(minor, shape.coverage, min_arc)
    and is_pinned_only_if_precise(major, options)
    and is_pinned_only_if_precise(minor, options)
    and (cloud.points.size > 10
      or options.point_noise > 0.0
      or (is_never_pinned_if_flat(major, cloud.extents(), min_arc)
        and is_never_pinned_if_flat(minor, cloud.extents(), min_arc)))
}

pub spec fn kept_by_plane(shape: Plane, points: [V3]) -> Bool {
  Cloud.for_surface(points, :plane) returns cloud
    and is_wider_than_a_line(cloud.extents().length, cloud.extents().width)
    and is_wider_than_a_line(shape.length, shape.width)
}

pub spec fn kept_by_sphere(shape: Sphere, points: [V3], options: Options) -> Bool {
  Cloud.for_surface(points, :sphere) returns cloud
    and shape.has_coverage_of(points)
    and flags_short_arcs(shape.radius, shape.coverage, options.min_arc)
    and is_pinned_only_if_precise(shape.radius, options)
    and is_never_pinned_if_flat(shape.radius, cloud.extents(), options.min_arc)
    and is_wider_than_a_line(cloud.extents().length, cloud.extents().width)
}

pub spec fn kept_by_cylinder(shape: Cylinder, points: [V3], options: Options) -> Bool {
  Cloud.for_surface(points, :cylinder) returns cloud
    and shape.has_coverage_of(points)
    and flags_short_arcs(shape.radius, shape.coverage, options.min_arc)
    and is_pinned_only_if_precise(shape.radius, options)
    and is_never_pinned_if_flat(
      shape.radius,
      cloud.extents_across(shape.axis.value),
      options.min_arc,
    )
    and is_wider_than_a_line(cloud.extents().length, cloud.extents().width)
}

pub spec fn kept_by_curve(any_curve: Curve, points: [V2], options: Options) -> Bool {
  match any_curve {
    :line(_) => true
    :circle(shape) => kept_by_circle(shape, points, options)
    :ellipse(shape) => kept_by_ellipse(shape, points, options)
  }
}

pub spec fn kept_by_surface(any_surface: Surface, points: [V3], options: Options) -> Bool {
  match any_surface {
    :plane(shape) => kept_by_plane(shape, points)
    :sphere(shape) => kept_by_sphere(shape, points, options)
    :cylinder(shape) => kept_by_cylinder(shape, points, options)
  }
}

// The rules that those lists name.

// It's flagged as too short an arc exactly when its coverage is under the limit.
spec fn flags_short_arcs(radius: Radius, coverage: Coverage, min_arc: F64) -> Bool {
  (radius is :arc_too_short(_)) == (coverage.angle < min_arc)
}

// Points that all lie within too short an arc never give a radius that isn't flagged for it.
pub proof fn short_arc_is_flagged(
  radius: Radius,
  coverage: Coverage,
  bearings: [F64],
  min_arc: F64,
) {
  require is_span_of(coverage.angle, bearings), flags_short_arcs(radius, coverage, min_arc)
  require any from in bearings {
    every to in bearings { turn(from, to) < min_arc }
  }

  claim radius is :arc_too_short(_)
}

// A radius that isn't flagged is as precise as the caller asked.
pub spec fn is_pinned_only_if_precise(radius: Radius, options: Options) -> Bool {
  if radius is :pinned(estimate) {
    estimate.uncertainty <= options.max_relative_uncertainty * estimate.value
  } else {
    true
  }
}

// Points that are too flat never pin a radius, and don't bound it unless it's flagged for its arc.
spec fn is_never_pinned_if_flat(radius: Radius, extents: Extents, min_arc: F64) -> Bool {
  not (extents.depth < extents.length * min_arc / 10.0)
    or radius is :arc_too_short(_)
    or (radius is :too_uncertain(estimate) and estimate.uncertainty == F64.infinity())
}

// The points are at least a thousandth as wide as they're long.
spec fn is_wider_than_a_line(length: F64, width: F64) -> Bool { not (width < length / 1000.0) }
