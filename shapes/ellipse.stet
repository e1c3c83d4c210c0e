import math
import vectors { Vec3, vec2 }
import ../numeric/cloud { Cloud, V2, plain_zero }
import ../numeric/directions { bearing }
import ../numeric/foot { Foot }
import ../numeric/noise { Noise }
import ../numeric/oval { Oval }
import ../numeric/oval_search
import ../numeric/parabola
import ../numeric/solver { Row, Solution }
import ../promises { kept_by_ellipse }
import ../report/coverage { Coverage, is_span_of, of_ellipse }
import ../report/estimate { Direction2, Direction3, Estimate, Position2, Position3, oriented }
import ../report/form { Shape }
import ../report/options { Options }
import ../report/problem { NoFit }
import ../report/radius { Radius }
import ./dimensions { Dimensions }
import ./doubts { Doubts }

// A deviation is positive outside the ellipse.
pub type Ellipse {
  pub readonly center: Position2,
  pub readonly major_axis: Direction2,
  pub readonly semi_major: Radius,
  pub readonly semi_minor: Radius,

  // The angle is measured as if the ellipse were squeezed into a circle.
  pub readonly coverage: Coverage,
}
  claim is_closed(@semi_major.even_if_flagged().value, @semi_minor.even_if_flagged().value)
  claim @center.value.is_finite()

  // It only says which way a part is oval if the semi-axes can be told apart.
  claim @major_axis.uncertainty == F64.infinity()
    or are_told_apart(@semi_major.even_if_flagged(), @semi_minor.even_if_flagged())

pub Ellipse is Shape {
  Point = V2

  fn deviation(self, point: V2) -> F64 { @foot(point).distance }
}

fn Ellipse.foot(self, point: V2) -> Foot {
  foot.nearest(
    @semi_major.even_if_flagged().value,
    @semi_minor.even_if_flagged().value,
    along_axes(point, @center.value, @major_axis.value),
  )
}

fn along_axes(point: V2, center: V2, major: V2) -> V2 {
  offset = point.map(plain_zero) - center
  vec2(major.dot(offset), major.cross(offset))
}

// The coverage is the shortest arc that holds the feet that the deviations are measured from.
pub spec fn Ellipse.has_coverage_of(self, points: [V2]) -> Bool {
  is_span_of(@coverage.angle, points.map(point => @foot(point).phase.y.atan2(@foot(point).phase.x)))
}

// It hasn't opened into a parabola, or collapsed to a line or a point.
spec fn is_closed(semi_major: F64, semi_minor: F64) -> Bool {
  semi_major.is_finite() and 0.0 < semi_minor <= semi_major
}

spec fn are_told_apart(semi_major: Estimate, semi_minor: Estimate) -> Bool {
  semi_major.value - semi_minor.value > semi_major.uncertainty + semi_minor.uncertainty
}

// Returns the semi-axes in the caller's units. No fit comes near the clamps. They're there because
// the prover can't rule out an overflow or an underflow in numbers as extreme as a cloud's unit.
fn semi_axes(model: Oval, cloud: Cloud) -> (F64, F64) {
  claim never panics
  claim is_closed(result.0, result.1)
  claim if 1e-30 <= cloud.unit <= 1e50 {
    result.0 == model.a * cloud.unit and result.1 == model.b * cloud.unit
  }

  ((model.a * cloud.unit).clamp(1e-150, 1e150), (model.b * cloud.unit).clamp(1e-150, 1e150))
}

// How far a fit may be off. `drift` is what the points' bulge adds, which is most at the tips.
type Errors { solution: Solution<Oval>, noise: Noise, drift: Row? }

fn Errors.of(solution: Solution<Oval>, noise: Noise, cloud: Cloud) -> Errors {
  drift = solution.drift(cloud.points, point => noise.bulge(solution.model.curvature_near(point)))
  Errors { solution, noise, drift }
}

// Returns the uncertainty of the dimension that has these slopes, in the cloud's units.
fn Errors.uncertainty(self, slopes: Row) -> F64 {
  by_chance = @noise.uncertainty(@solution.gain(slopes))
  if by_chance.is_finite() and @drift is some(step) {
    by_chance + math.dot(slopes, step).abs()
  } else {
    F64.infinity()
  }
}

// Returns the semi-minor axis beside the rest.
fn dimensions_of(
  solution: Solution<Oval>,
  cloud: Cloud,
  noise: Noise,
) -> (Dimensions<Estimate>, Estimate) {
  claim is_closed(result.0.radius.value, result.1.value)

  (model, errors) = (solution.model, Errors.of(solution, noise, cloud))
  (a, b) = semi_axes(model, cloud)
  found = Dimensions {
    center: Position3 {
      value: cloud.position(Vec3.of(model.center, 0.0)),
      uncertainty: cloud.by_coordinate(
        direction => errors.uncertainty(model.center_slopes(direction.xy())) * cloud.unit
      ),
    },
    axis: Direction3 {
      value: oriented(cloud.direction(Vec3.of(model.major, 0.0))),
      uncertainty: errors.uncertainty(model.angle_slopes()),
    },
    radius: Estimate { value: a, uncertainty: errors.uncertainty(model.a_slopes()) * cloud.unit },
  }

  (found, Estimate { value: b, uncertainty: errors.uncertainty(model.b_slopes()) * cloud.unit })
}

pub fn fit(points: [V2], options: Options) -> Ellipse {
  claim if succeeds { kept_by_ellipse(result, points, options) }

  cloud = Cloud.for_curve(points, :ellipse)
  if cloud.is_collinear() { fail NoFit.collinear }

  open = parabola.solve(cloud)
  solution = oval_search.solve(cloud, open?.model.oval)
  noise = Noise.of(cloud, solution.cost, options.point_noise)
  (found, semi_minor) = dimensions_of(solution, cloud, noise)
  (center, major) = (found.center.value.xy(), found.axis.value.xy())
  if not center.is_finite() { panic("an ellipse that follows the points has a center") }

  (a, b) = (found.radius.value, semi_minor.value)
  bearings =
    points.map(point => bearing(foot.nearest(a, b, along_axes(point, center, major)).phase))
  spec measured = bearings
  coverage = of_ellipse(a, b, bearings)
  in_doubt =
    Doubts.of_ellipse(coverage, (found.radius, semi_minor), solution, open, cloud, noise, options)
  judged = in_doubt.judge(found, options)
  ellipse = Ellipse {
    center: judged.center_2d(),
    major_axis: judged.axis_2d(),
    semi_major: judged.radius,
    semi_minor: in_doubt.judge_radius(semi_minor, options),
    coverage,
  }

  prove identical(
    measured,
    points.map(point => ellipse.foot(point).phase.y.atan2(ellipse.foot(point).phase.x)),
  )
  ellipse
}
