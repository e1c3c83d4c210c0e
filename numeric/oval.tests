import random
import vectors { vec3 }

fn random_oval(edit rng: random.Rng) -> Oval {
  angle = rng.normal()
  b = 0.5 + rng.float()
  center = vec2(rng.normal(), rng.normal())
  Oval.of(center, vec2(angle.cos(), angle.sin()), b + 2.0 * rng.float(), b)
    else panic("it's an ellipse")
}

fn Oval.nudged(self, parameter: Int, change: F64) -> Oval {
  var step = [0.0; 5]
  step[parameter] = change
  @moved(step) else panic("a small step is allowed")
}

test "slopes match the change in distance over a small step" (seed: u32) {
  var rng = random.new(seed)
  oval = random_oval(edit rng)
  point = vec3(rng.normal(), rng.normal(), 0.0)
  for i, slope in oval.distance(point).1 {
    change = oval.nudged(i, 1e-7).distance(point).0 - oval.nudged(i, -1e-7).distance(point).0
    expect slope.is_near(change / 2e-7, 1e-6)
  }
}

test "each dimension's slopes match its change over a small step" (seed: u32) {
  var rng = random.new(seed)
  oval = random_oval(edit rng)
  i = each(0..5)
  (before, after) = (oval.nudged(i, -1e-7), oval.nudged(i, 1e-7))
  direction = vec2(0.6, -0.8)
  expect oval.a_slopes()[i].is_near((after.a - before.a) / 2e-7, 1e-4)
  expect oval.b_slopes()[i].is_near((after.b - before.b) / 2e-7, 1e-4)
  expect oval.angle_slopes()[i].is_near(before.major.cross(after.major) / 2e-7, 1e-2)
  expect oval.center_slopes(direction)[i]
    .is_near((after.center - before.center).dot(direction) / 2e-7, 1e-4)
}

test "a step toward a hyperbola stops at the longest ellipse" {
  var rng = random.new(1)
  oval = random_oval(edit rng).nudged(0, -1.0)
  expect oval.is_at_limit() and oval.a.is_near(max_semi_major, 0.01)
}

test "the algebraic guess is exact for exact points" {
  points =
    List.filled_by(6, i => vec2(5.0 * F64(i).cos(), 2.0 * F64(i).sin()).rotate(vec2(0.6, 0.8)))
  cloud = Cloud.for_curve(points, :ellipse)
  oval = Oval.guess(cloud) else panic("the points are on an ellipse")
  expect (oval.a * cloud.unit).is_near(5.0, 1e-9) and (oval.b * cloud.unit).is_near(2.0, 1e-9)
  expect cloud.position(vec3(oval.center.x, oval.center.y, 0.0)).length() < 1e-9
}

test "the solver slides along the limit to fit a parabola" {
  cloud =
    Cloud.for_curve(List.filled_by(9, i => vec2(F64(i - 3), F64((i - 3) * (i - 3)))), :ellipse)
  start = Oval.of(vec2(0.0, 0.0), vec2(1.0, 0.0), 1.4, 0.4) else panic("it's an ellipse")
  solution = solver.refine(start, cloud.points)
  expect solution.has_settled and solution.model.is_at_limit() and solution.cost < 1e-10
}

test "a stretched ellipse passes through the stretched points" (seed: u32) {
  var rng = random.new(seed)
  (angle, t) = (rng.normal(), 3.0 * rng.normal())
  major = vec2(angle.cos(), angle.sin())
  scale = vec2(0.9, 0.05 + rng.float())
  oval = Oval.stretched(scale, major, 0.8, 2.0, 1.2) else panic("it's an ellipse")
  point = vec2(0.8 + 2.0 * t.cos(), 1.2 * t.sin()).rotate(major) * scale
  expect oval.distance(vec3(point.x, point.y, 0.0)).0.abs() < 1e-9
}
