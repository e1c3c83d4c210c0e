// Fits shapes to measured points, by the least sum of squared perpendicular distances.
//
// Angles are in radians, and lengths are in the points' own units. Every uncertainty is the
// half-width of a 95% confidence interval. A point that's given again counts once toward a shape
// and the points that it needs, but gets its own deviation.
//
// promises.stet lists what each `kept_by_` in a claim stands for.

pub module

import vectors { Vec2, Vec3 }
import ./promises
import ./report/bare_radius
import ./report/choice
import ./report/coverage
import ./report/estimate
import ./report/form
import ./report/gauge
import ./report/kinds
import ./report/options as settings
import ./report/probe
import ./report/problem
import ./report/radius
import ./report/zone
import ./shapes/circle
import ./shapes/curve
import ./shapes/cylinder
import ./shapes/ellipse
import ./shapes/line
import ./shapes/plane
import ./shapes/sizable
import ./shapes/sphere
import ./shapes/surface

pub type Point2 = Vec2<F64>
pub type Point3 = Vec3<F64>
pub type Options = settings.Options
pub type BadInput = problem.BadInput
pub type NoFit = problem.NoFit
pub type NoGauge = problem.NoGauge
pub type NoDiameter = problem.NoDiameter
pub type Side = probe.Side

pub type Line = line.Line
pub type Circle = circle.Circle
pub type Ellipse = ellipse.Ellipse
pub type Plane = plane.Plane
pub type Sphere = sphere.Sphere
pub type Cylinder = cylinder.Cylinder

// The shape of a zone or a gauge rests on a few extreme points, so it has no uncertainties.
pub type BareLine = line.BareLine
pub type BareCircle = circle.BareCircle
pub type BarePlane = plane.BarePlane
pub type BareSphere = sphere.BareSphere
pub type BareCylinder = cylinder.BareCylinder
pub type BareRadius = bare_radius.BareRadius

pub type Curve = curve.Curve
pub type CurveKind = kinds.CurveKind
pub type CurveZone = curve.CurveZone
pub type Surface = surface.Surface
pub type SurfaceKind = kinds.SurfaceKind
pub type SurfaceZone = surface.SurfaceZone

pub trait Shape = form.Shape
pub trait Sizable = sizable.Sizable

pub type Fit<S: Shape> = form.Fit<S>
pub type Zone<S: Shape, Fitted: Shape> = zone.Zone<S, Fitted>
pub type Gauge<S: Shape, Fitted: Shape> = gauge.Gauge<S, Fitted>
pub type Choice<Kind: Plain, S: Shape> = choice.Choice<Kind, Fit<S>>
pub type Rejection<Kind: Plain, S: Shape> = choice.Rejection<Kind, Fit<S>>
pub type ZoneChoice<Kind: Plain, Judged: Owned + Copy> = choice.Choice<Kind, Judged>
pub type ZoneRejection<Kind: Plain, Judged: Owned + Copy> = choice.Rejection<Kind, Judged>
pub type Extreme = form.Extreme
pub type Coverage = coverage.Coverage
pub type Radius = radius.Radius
pub type Estimate = estimate.Estimate
pub type Position2 = estimate.Position2
pub type Position3 = estimate.Position3
pub type Direction2 = estimate.Direction2
pub type Direction3 = estimate.Direction3

// Tries a line, a circle and an ellipse, in that order, leaving out any that isn't allowed. It
// chooses the first that has every point within `tolerance` of it.
pub fn simplest_curve(
  points: [Point2],
  tolerance: F64,
  allowed: [CurveKind] = CurveKind.all,
  options: Options = Options {},
) -> Choice<CurveKind, Curve> fails BadInput {
  claim if succeeds and result.chosen is some(fit) {
    fit.is_report_on(points) and promises.kept_by_curve(fit.shape, points, options)
  }

  claim if succeeds and result.chosen is some(fit) {
    allowed.has(fit.shape.kind())
      and every deviation in fit.deviations { deviation.abs() <= tolerance }
  }

  // Nothing simpler would have done, and if none is chosen, nothing at all.
  claim if succeeds {
    every kind in allowed {
      (result.chosen is some(fit) and fit.shape.kind().parameters <= kind.parameters)
        or not is_adequate_curve(points, kind, tolerance, options)
    }
  }

  settings.refuse_negative("tolerance", tolerance)
  to_try = CurveKind.all.filter(kind => allowed.has(kind))
  choice.first_adequate(
    to_try,
    kind => fit_curve(points, kind, options),
    fit => fit.meets(tolerance),
  )
}

// Tries a plane, a sphere and a cylinder, in that order, leaving out any that isn't allowed. It
// chooses the first that has every point within `tolerance` of it.
pub fn simplest_surface(
  points: [Point3],
  tolerance: F64,
  allowed: [SurfaceKind] = SurfaceKind.all,
  options: Options = Options {},
) -> Choice<SurfaceKind, Surface> fails BadInput {
  claim if succeeds and result.chosen is some(fit) {
    fit.is_report_on(points) and promises.kept_by_surface(fit.shape, points, options)
  }

  claim if succeeds and result.chosen is some(fit) {
    allowed.has(fit.shape.kind())
      and every deviation in fit.deviations { deviation.abs() <= tolerance }
  }

  // Nothing simpler would have done, and if none is chosen, nothing at all.
  claim if succeeds {
    every kind in allowed {
      (result.chosen is some(fit) and fit.shape.kind().parameters <= kind.parameters)
        or not is_adequate_surface(points, kind, tolerance, options)
    }
  }

  settings.refuse_negative("tolerance", tolerance)
  to_try = SurfaceKind.all.filter(kind => allowed.has(kind))
  choice.first_adequate(
    to_try,
    kind => fit_surface(points, kind, options),
    fit => fit.meets(tolerance),
  )
}

// Like `simplest_curve`, but judges a line and a circle by their minimum zones. `tolerance` is
// still for each side, so it's half of what a drawing gives. An ellipse is judged by least squares.
pub fn simplest_curve_by_zone(
  points: [Point2],
  tolerance: F64,
  allowed: [CurveKind] = CurveKind.all,
  options: Options = Options {},
) -> ZoneChoice<CurveKind, CurveZone> fails BadInput {
  claim if succeeds and result.chosen is some(chosen) {
    promises.kept_by_curve_zone(chosen, points, options)
  }

  claim if succeeds and result.chosen is some(chosen) {
    allowed.has(chosen.kind()) and chosen.is_within(tolerance)
  }

  // Nothing simpler would have done, and if none is chosen, nothing at all.
  claim if succeeds {
    every kind in allowed {
      (result.chosen is some(chosen) and chosen.kind().parameters <= kind.parameters)
        or not is_adequate_curve_zone(points, kind, tolerance, options)
    }
  }

  settings.refuse_negative("tolerance", tolerance)
  to_try = CurveKind.all.filter(kind => allowed.has(kind))
  choice.first_adequate(
    to_try,
    kind => curve_zone(points, kind, options),
    each => each.meets(tolerance),
  )
}

// Like `simplest_surface`, but judges each shape by its minimum zone. `tolerance` is still for each
// side, so it's half of what a drawing gives.
pub fn simplest_surface_by_zone(
  points: [Point3],
  tolerance: F64,
  allowed: [SurfaceKind] = SurfaceKind.all,
  options: Options = Options {},
) -> ZoneChoice<SurfaceKind, SurfaceZone> fails BadInput {
  claim if succeeds and result.chosen is some(chosen) {
    promises.kept_by_surface_zone(chosen, points, options)
  }

  claim if succeeds and result.chosen is some(chosen) {
    allowed.has(chosen.kind()) and chosen.is_within(tolerance)
  }

  // Nothing simpler would have done, and if none is chosen, nothing at all.
  claim if succeeds {
    every kind in allowed {
      (result.chosen is some(chosen) and chosen.kind().parameters <= kind.parameters)
        or not is_adequate_surface_zone(points, kind, tolerance, options)
    }
  }

  settings.refuse_negative("tolerance", tolerance)
  to_try = SurfaceKind.all.filter(kind => allowed.has(kind))
  choice.first_adequate(
    to_try,
    kind => surface_zone(points, kind, options),
    each => each.meets(tolerance),
  )
}

// Needs 2 points.
pub fn fit_line(points: [Point2], options: Options = Options {}) -> Fit<Line>
    fails BadInput | NoFit {
  claim if succeeds { result.is_report_on(points) }

  settings.validate(options)
  form.measure(line.fit(points, options), points)
}

// Needs 3 points that aren't along one line.
pub fn fit_circle(points: [Point2], options: Options = Options {}) -> Fit<Circle>
    fails BadInput | NoFit {
  claim if succeeds {
    result.is_report_on(points) and promises.kept_by_circle(result.shape, points, options)
  }

  settings.validate(options)
  form.measure(circle.fit(points, options), points)
}

// Needs 5 points that aren't along one line. Points that suit an open curve better, such as a
// parabola, get a very long ellipse whose axes are flagged.
pub fn fit_ellipse(points: [Point2], options: Options = Options {}) -> Fit<Ellipse>
    fails BadInput | NoFit {
  claim if succeeds {
    result.is_report_on(points) and promises.kept_by_ellipse(result.shape, points, options)
  }

  settings.validate(options)
  form.measure(ellipse.fit(points, options), points)
}

// Needs 3 points that aren't along one line.
pub fn fit_plane(points: [Point3], options: Options = Options {}) -> Fit<Plane>
    fails BadInput | NoFit {
  claim if succeeds {
    result.is_report_on(points) and promises.kept_by_plane(result.shape, points)
  }

  settings.validate(options)
  form.measure(plane.fit(points, options), points)
}

// Needs 4 points that aren't in one plane, or along one line.
pub fn fit_sphere(points: [Point3], options: Options = Options {}) -> Fit<Sphere>
    fails BadInput | NoFit {
  claim if succeeds {
    result.is_report_on(points) and promises.kept_by_sphere(result.shape, points, options)
  }

  settings.validate(options)
  form.measure(sphere.fit(points, options), points)
}

// Needs 5 points that aren't along one line.
pub fn fit_cylinder(points: [Point3], options: Options = Options {}) -> Fit<Cylinder>
    fails BadInput | NoFit {
  claim if succeeds {
    result.is_report_on(points) and promises.kept_by_cylinder(result.shape, points, options)
  }

  settings.validate(options)
  form.measure(cylinder.fit(points, options), points)
}

// Fits a kind of curve that's chosen as the program runs.
pub fn fit_curve(points: [Point2], kind: CurveKind, options: Options = Options {}) -> Fit<Curve>
    fails BadInput | NoFit {
  claim if succeeds {
    result.is_report_on(points) and promises.kept_by_curve(result.shape, points, options)
  }

  claim if succeeds { result.shape.kind() == kind }

  settings.validate(options)
  form.measure(curve.fit(points, kind, options), points)
}

// Fits a kind of surface that's chosen as the program runs.
pub fn fit_surface(
  points: [Point3],
  kind: SurfaceKind,
  options: Options = Options {},
) -> Fit<Surface> fails BadInput | NoFit {
  claim if succeeds {
    result.is_report_on(points) and promises.kept_by_surface(result.shape, points, options)
  }

  claim if succeeds { result.shape.kind() == kind }

  settings.validate(options)
  form.measure(surface.fit(points, kind, options), points)
}

// The closest pair of parallel lines that holds the points. Its width is their straightness.
pub fn line_zone(points: [Point2], options: Options = Options {}) -> Zone<BareLine, Line>
    fails BadInput | NoFit {
  claim if succeeds { promises.kept_by_line_zone(result, points) }
  claim if succeeds { identical(result.least_squares, fit_line(points, options)) }

  line.zone(points, fit_line(points, options))
}

// The closest pair of concentric circles that holds the points. Its width is their roundness.
pub fn circle_zone(points: [Point2], options: Options = Options {}) -> Zone<BareCircle, Circle>
    fails BadInput | NoFit {
  claim if succeeds { promises.kept_by_circle_zone(result, points, options) }
  claim if succeeds { identical(result.least_squares, fit_circle(points, options)) }

  circle.zone(points, fit_circle(points, options), options)
}

// The closest pair of parallel planes that holds the points. Its width is their flatness.
pub fn plane_zone(points: [Point3], options: Options = Options {}) -> Zone<BarePlane, Plane>
    fails BadInput | NoFit {
  claim if succeeds { promises.kept_by_plane_zone(result, points) }
  claim if succeeds { identical(result.least_squares, fit_plane(points, options)) }

  plane.zone(points, fit_plane(points, options))
}

// The closest pair of concentric spheres that holds the points.
pub fn sphere_zone(points: [Point3], options: Options = Options {}) -> Zone<BareSphere, Sphere>
    fails BadInput | NoFit {
  claim if succeeds { promises.kept_by_sphere_zone(result, points, options) }
  claim if succeeds { identical(result.least_squares, fit_sphere(points, options)) }

  sphere.zone(points, fit_sphere(points, options), options)
}

// The closest pair of coaxial cylinders that holds the points, of those about the least-squares
// axis. Its width is their cylindricity.
pub fn cylinder_zone(
  points: [Point3],
  options: Options = Options {},
) -> Zone<BareCylinder, Cylinder> fails BadInput | NoFit {
  claim if succeeds { promises.kept_by_cylinder_zone(result, points, options) }
  claim if succeeds {
    identical(result.least_squares, fit_cylinder(points, options))
  }

  cylinder.zone(points, fit_cylinder(points, options), options)
}

// The largest circle that fits among the points, with none inside it.
pub fn circle_plug(points: [Point2], options: Options = Options {}) -> Gauge<BareCircle, Circle>
    fails BadInput | NoFit | NoGauge {
  claim if succeeds {
    promises.kept_by_circle_gauge(result, :plug, points, options)
  }

  claim if succeeds { identical(result.least_squares, fit_circle(points, options)) }

  circle.gauge(points, :plug, fit_circle(points, options), options)
}

// The smallest circle that holds the points.
pub fn circle_ring(points: [Point2], options: Options = Options {}) -> Gauge<BareCircle, Circle>
    fails BadInput | NoFit | NoGauge {
  claim if succeeds {
    promises.kept_by_circle_gauge(result, :ring, points, options)
  }

  claim if succeeds { identical(result.least_squares, fit_circle(points, options)) }

  circle.gauge(points, :ring, fit_circle(points, options), options)
}

// The largest sphere that fits among the points, with none inside it.
pub fn sphere_plug(points: [Point3], options: Options = Options {}) -> Gauge<BareSphere, Sphere>
    fails BadInput | NoFit | NoGauge {
  claim if succeeds {
    promises.kept_by_sphere_gauge(result, :plug, points, options)
  }

  claim if succeeds { identical(result.least_squares, fit_sphere(points, options)) }

  sphere.gauge(points, :plug, fit_sphere(points, options), options)
}

// The smallest sphere that holds the points.
pub fn sphere_ring(points: [Point3], options: Options = Options {}) -> Gauge<BareSphere, Sphere>
    fails BadInput | NoFit | NoGauge {
  claim if succeeds {
    promises.kept_by_sphere_gauge(result, :ring, points, options)
  }

  claim if succeeds { identical(result.least_squares, fit_sphere(points, options)) }

  sphere.gauge(points, :ring, fit_sphere(points, options), options)
}

// The largest cylinder that fits among the points, of those about the least-squares axis.
pub fn cylinder_plug(
  points: [Point3],
  options: Options = Options {},
) -> Gauge<BareCylinder, Cylinder> fails BadInput | NoFit | NoGauge {
  claim if succeeds {
    promises.kept_by_cylinder_gauge(result, :plug, points, options)
  }

  claim if succeeds {
    identical(result.least_squares, fit_cylinder(points, options))
  }

  cylinder.gauge(points, :plug, fit_cylinder(points, options), options)
}

// The smallest cylinder that holds the points, of those about the least-squares axis.
pub fn cylinder_ring(
  points: [Point3],
  options: Options = Options {},
) -> Gauge<BareCylinder, Cylinder> fails BadInput | NoFit | NoGauge {
  claim if succeeds {
    promises.kept_by_cylinder_gauge(result, :ring, points, options)
  }

  claim if succeeds {
    identical(result.least_squares, fit_cylinder(points, options))
  }

  cylinder.gauge(points, :ring, fit_cylinder(points, options), options)
}

// The diameter of a part whose points are the centers of a probe's ball. `measured` is a circle, a
// sphere or a cylinder, or its fit, zone or gauge, or whatever was chosen. A flagged radius is
// refused, since a plain number would lose the flag.
pub fn diameter<S: Sizable>(measured: S, ball_diameter: F64, side: Side) -> F64
    fails BadInput | NoDiameter {
  claim if succeeds {
    result.is_finite() and result > 0.0 and measured.bare_radius() is some(:pinned(_))
  }

  // So what's proved of that function, such as how it follows the ball, holds here too.
  claim if probe.diameter(measured.bare_radius(), ball_diameter, side) returns size {
    succeeds and result == size
  } else {
    fails
  }

  probe.diameter(measured.bare_radius(), ball_diameter, side)
}

fn curve_zone(points: [Point2], kind: CurveKind, options: Options) -> CurveZone {
  claim if succeeds {
    result.kind() == kind and promises.kept_by_curve_zone(result, points, options)
  }

  match kind {
    :line => :line(line_zone(points, options))
    :circle => :circle(circle_zone(points, options))
    :ellipse => :least_squares_ellipse(fit_ellipse(points, options))
  }
}

fn surface_zone(points: [Point3], kind: SurfaceKind, options: Options) -> SurfaceZone {
  claim if succeeds {
    result.kind() == kind and promises.kept_by_surface_zone(result, points, options)
  }

  match kind {
    :plane => :plane(plane_zone(points, options))
    :sphere => :sphere(sphere_zone(points, options))
    :cylinder => :cylinder(cylinder_zone(points, options))
  }
}

// Only claims call this.
fn is_adequate_curve(points: [Point2], kind: CurveKind, tolerance: F64, options: Options) -> Bool {
  fit = fit_curve(points, kind, options) catch _ { return false }
  fit.deviations.all(deviation => deviation.abs() <= tolerance)
}

// Only claims call this.
fn is_adequate_surface(
  points: [Point3],
  kind: SurfaceKind,
  tolerance: F64,
  options: Options,
) -> Bool {
  fit = fit_surface(points, kind, options) catch _ { return false }
  fit.deviations.all(deviation => deviation.abs() <= tolerance)
}

// Only claims call this.
fn is_adequate_curve_zone(
  points: [Point2],
  kind: CurveKind,
  tolerance: F64,
  options: Options,
) -> Bool {
  judged = curve_zone(points, kind, options) catch _ { return false }
  judged.meets(tolerance)
}

// Only claims call this.
fn is_adequate_surface_zone(
  points: [Point3],
  kind: SurfaceKind,
  tolerance: F64,
  options: Options,
) -> Bool {
  judged = surface_zone(points, kind, options) catch _ { return false }
  judged.meets(tolerance)
}
