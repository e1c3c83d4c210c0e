// The solver's model of an ellipse.
//
// A step adds multiples of x², xy, x, y and 1 to the ellipse's equation, which is written with x
// along the major axis and 1 as the coefficient of y². Unlike a step in the center, the axes and
// the angle, that has no trouble with a circle or a short arc.

import math
import vectors { vec2 }
import ./cloud { Cloud, V2, V3 }
import ./eigen { Matrix }
import ./foot { Foot }
import ./solver { Model, ParameterCount, Row }

// Points on a parabola or a hyperbola are fitted better by each longer ellipse. So the search stops
// at this many times the points' spread, where distances still have about 10 good digits.
const max_semi_major = 1e5

// This is less than the rounding of any cloud, and keeps squares from underflowing.
const min_semi_minor = 1e-18

// `major` is a unit vector, and `a` and `b` are the semi-axes.
pub type Oval {
  pub readonly center: V2,
  pub readonly major: V2,
  pub readonly a: F64,
  pub readonly b: F64,
}
  claim min_semi_minor <= @b <= @a <= 2.0 * max_semi_major

pub fn Oval.of(center: V2, major: V2, a: F64, b: F64) -> Oval? {
  // The factor of 2 allows for rounding in an ellipse that was cut down to the limit.
  is_ellipse = min_semi_minor <= b <= a <= 2.0 * max_semi_major
  if is_ellipse and center.is_finite() { Oval { center, major, a, b } } else { none }
}

// The curve xx x² + xy xy + yy y² + linear·(x, y) + constant = 0.
type Conic { xx: F64, xy: F64, yy: F64, linear: V2, constant: F64 }

// Returns the conic as an ellipse. If it's too long, or open, its coefficient along the major axis
// is raised until it isn't. `frame` is the direction of the conic's x axis, and xx + yy is
// positive.
fn Conic.to_oval(self, frame: V2) -> Oval? {
  larger = (@xx + @yy + (@xx - @yy).hypot(@xy)) / 2.0
  angle = (-@xy).atan2(@yy - @xx) / 2.0
  turn = vec2(angle.cos(), angle.sin())
  linear = vec2(turn.dot(@linear), turn.cross(@linear)) / larger
  constant = @constant / larger
  squash = max((@xx * @yy - @xy * @xy / 4.0) / (larger * larger), least_squash(linear, constant))

  center = vec2(linear.x / squash, linear.y) * -0.5
  b = (squash * center.x * center.x + center.y * center.y - constant).sqrt()
  major = try frame.rotate(turn).normalize()

  // Rounding can leave a circle's squash just over 1.
  a = b / squash.sqrt()
  Oval.of(center.rotate(major), major, a, min(a, b))
}

// Returns the coefficient of x² at which the semi-major axis reaches its limit. That's (b / a)².
fn least_squash(linear: V2, constant: F64) -> F64 {
  height = linear.y * linear.y / 4.0 - constant
  (height + height.hypot(max_semi_major * linear.x)) / (2.0 * max_semi_major * max_semi_major)
}

// The equation that a step is added to.
fn Oval.conic(self) -> Conic {
  squash = @squash()
  center = @own_center()
  Conic {
    xx: squash,
    xy: 0.0,
    yy: 1.0,
    linear: vec2(squash * center.x, center.y) * -2.0,
    constant: squash * center.x * center.x + center.y * center.y - @b * @b,
  }
}

pub fn Oval.squash(self) -> F64 { (@b / @a).powi(2) }

// The center's coordinates along the ellipse's own axes.
fn Oval.own_center(self) -> V2 { vec2(@major.dot(@center), @major.cross(@center)) }

fn Oval.foot(self, point: V3) -> Foot {
  offset = point.xy() - @center
  foot.nearest(@a, @b, vec2(@major.dot(offset), @major.cross(offset)))
}

// Returns the curvature where the ellipse is nearest to a point.
pub fn Oval.curvature_near(self, point: V3) -> F64 {
  @a * @b / (vec2(@b, @a) * @foot(point).phase).length().powi(3)
}

// The radius of curvature at the ends of the major axis.
pub fn Oval.tip_radius(self) -> F64 { @b * @b / @a }

pub fn Oval.is_at_limit(self) -> Bool { @a > max_semi_major / 2.0 }

pub Oval is Model {
  fn parameter_count(self) -> ParameterCount { 5 }

  // A term moves the curve by its value at the foot, divided by the equation's gradient there.
  fn distance(self, point: V3) -> (F64, Row) {
    nearest = @foot(point)
    from_center = vec2(@a, @b) * nearest.phase
    scale = 0.5 / vec2(@squash() * from_center.x, from_center.y).length()
    (nearest.distance, step_terms(from_center + @own_center(), scale))
  }

  fn moved(self, step: Row) -> Oval? {
    now = @conic()
    next = Conic {
      xx: now.xx + step[0],
      xy: step[1],
      yy: now.yy,
      linear: now.linear + vec2(step[2], step[3]),
      constant: now.constant + step[4],
    }

    next.to_oval(@major)
  }

  fn least_first_step(self) -> F64 {
    now = @conic()
    min(least_squash(now.linear, now.constant) - now.xx, 0.0)
  }
}

// The five terms that a step adds multiples of, at one place, times `scale`.
fn step_terms(at: V2, scale: F64) -> Row {
  [at.x * at.x * scale, at.x * at.y * scale, at.x * scale, at.y * scale, scale]
}

// These four say how fast a dimension changes with each part of a step.
pub fn Oval.b_slopes(self) -> Row { step_terms(@own_center(), -0.5 / @b) }

pub fn Oval.a_slopes(self) -> Row {
  var slopes = step_terms(@own_center(), -0.5 * @a / (@b * @b))
  slopes[0] -= @a / (2.0 * @squash())
  slopes
}

pub fn Oval.angle_slopes(self) -> Row { [0.0, -0.5 / (1.0 - @squash()), 0.0, 0.0, 0.0] }

pub fn Oval.center_slopes(self, direction: V2) -> Row {
  center = @own_center()
  along = -0.5 * @major.dot(direction) / @squash()
  across = -0.5 * @major.cross(direction)
  [2.0 * center.x * along, center.y * along + center.x * across, along, across, 0.0]
}

// Returns the algebraic fit of Fitzgibbon, Pilu and Fisher, whose constraint 4 xx yy - xy² = 1
// admits only ellipses. It's made with both coordinates scaled to a spread of 1, where x, y and 1
// are orthonormal over the points, so the best linear terms are just projections.
pub fn Oval.guess(cloud: Cloud) -> Oval? {
  spread = cloud.spread.xy()
  var projection = [[0.0; 3]; 3], scatter = [[0.0; 3]; 3]
  for point in cloud.points {
    (quadratic, linear) = terms(point.xy() / spread)
    for i in 0..3 {
      for j in 0..3 {
        projection[i][j] += quadratic[i] * linear[j] / F64(cloud.points.size)
      }
    }
  }

  for point in cloud.points {
    (quadratic, linear) = terms(point.xy() / spread)
    var rest = copy quadratic
    for i in 0..3 { rest[i] -= math.dot(projection[i], linear) }
    eigen.add_outer(edit scatter, rest)
  }

  quadratic = try best_elliptic_terms(scatter)
  linear = combine(projection, quadratic)
  conic = Conic {
    xx: quadratic[0] / (spread.x * spread.x),
    xy: quadratic[1] / (spread.x * spread.y),
    yy: quadratic[2] / (spread.y * spread.y),
    linear: -vec2(linear[0], linear[1]) / spread,
    constant: -linear[2],
  }

  conic.to_oval(vec2(1.0, 0.0))
}

// Returns the longest ellipse that follows the regression of y on x², x and 1. Here x is measured
// along `across`, which is one of the cloud's axes, so y is already uncorrelated with x and 1.
pub fn Oval.guess_parabola(cloud: Cloud, across: V2) -> Oval? {
  points = cloud.points.map(point => vec2(across.dot(point.xy()), across.cross(point.xy())))
  squares = points.sum(p => p.x * p.x)
  skew = points.sum(p => p.x * p.x * p.x) / squares
  mean_square = squares / F64(points.size)
  bends = points.map(p => p.x * p.x - skew * p.x - mean_square)
  width = math.dot(bends, bends) / math.sum_of_pairs(bends, points, (bend, p) => bend * p.y)
  Conic { xx: 1.0, xy: 0.0, yy: 0.0, linear: vec2(-skew, -width), constant: -mean_square }.to_oval(
    across
  )
}

// Takes the ellipse whose center is `shift` along the unit vector `major`, and whose semi-axes are
// `a` and `b`, and multiplies its coordinates by `scale`.
pub fn Oval.stretched(scale: V2, major: V2, shift: F64, a: F64, b: F64) -> Oval? {
  along = major / scale / a
  across = vec2(-major.y, major.x) / scale / b
  conic = Conic {
    xx: along.x * along.x + across.x * across.x,
    xy: 2.0 * (along.x * along.y + across.x * across.y),
    yy: along.y * along.y + across.y * across.y,
    linear: along * (-2.0 * shift / a),
    constant: (shift / a).powi(2) - 1.0,
  }

  conic.to_oval(vec2(1.0, 0.0))
}

fn terms(p: V2) -> ([F64; 3], [F64; 3]) { ([p.x * p.x, p.x * p.y, p.y * p.y], [p.x, p.y, 1.0]) }

// Returns the (xx, xy, yy) that has the largest 4 xx yy - xy² for its scatter, with xx positive.
fn best_elliptic_terms(scatter: Matrix<3>) -> [F64; 3]? {
  principal = eigen.decompose(scatter)
  if principal.values[0] <= 0.0 { return none }

  // In this basis the scatter is the identity. Exact points have none in one direction.
  var basis = copy principal.vectors, constraint = [[0.0; 3]; 3]
  for i, value in principal.values {
    for edit entry in basis[i] {
      entry /= max(value, F64.epsilon() * principal.values[0]).sqrt()
    }
  }

  for i, p in basis {
    for j, q in basis {
      constraint[i][j] = 2.0 * (p[0] * q[2] + p[2] * q[0]) - p[1] * q[1]
    }
  }

  best = combine(basis, eigen.decompose(constraint).vectors[0])
  scale = best[0] + best[2]
  [best[0] / scale, best[1] / scale, best[2] / scale]
}

fn combine(rows: Matrix<3>, weights: [F64; 3]) -> [F64; 3] {
  var total = [0.0; 3]
  for i, row in rows {
    for j in 0..3 { total[j] += row[j] * weights[i] }
  }

  total
}
