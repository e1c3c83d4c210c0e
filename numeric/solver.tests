import vectors { vec3 }

// The curve y = scale * exp(rate * x), with distances measured straight up.
data Growth { scale: F64, rate: F64 }

Growth is Model {
  fn parameter_count(self) -> ParameterCount { 2 }

  fn distance(self, point: V3) -> (F64, Row) {
    power = (@rate * point.x).exp()
    (point.y - @scale * power, [-power, -@scale * power * point.x, 0.0, 0.0, 0.0])
  }

  fn moved(self, step: Row) -> Growth? {
    if @scale + step[0] <= 0.0 { return none }
    Growth { scale: @scale + step[0], rate: @rate + step[1] }
  }
}

test "the solver settles from a poor start" {
  points = List.filled_by(9, i => vec3(F64(i), 3.0 * (0.5 * F64(i)).exp(), 0.0))
  solution = refine(Growth { scale: each(0.1, 50.0), rate: each(0.0, 1.0) }, points)
  expect solution.has_settled
  expect solution.model.scale.is_near(3.0, 1e-10) and solution.model.rate.is_near(0.5, 1e-10)
}

test "gains are those of linear regression" {
  points = [-1.0, 0.0, 1.0, 0.0].map(x => vec3(x, 1.0, 0.0))
  solution = refine(Growth { scale: 2.0, rate: 0.3 }, points)
  expect solution.gain([1.0, 0.0, 0.0, 0.0, 0.0]).is_near(0.5, 1e-9)
  expect solution.gain([0.0, 1.0, 0.0, 0.0, 0.0]).is_near(F64(0.5).sqrt(), 1e-9)
}

test "points that leave a parameter free are still fitted, with an infinite gain" {
  x = each(0.0, 2.0)
  solution = refine(Growth { scale: 1.0, rate: 0.0 }, [vec3(x, 4.0, 0.0), vec3(x, 6.0, 0.0)])
  expect solution.cost.is_near(2.0, 1e-12)
  expect solution.gain([1.0, 0.0, 0.0, 0.0, 0.0]) == F64.infinity()
}

test "a shape that hasn't settled has an infinite gain" {
  points = [-1.0, 0.0, 1.0, 0.0].map(x => vec3(x, 1.0, 0.0))
  unsettled = evaluate(Growth { scale: 2.0, rate: 0.3 }, points)
  expect unsettled.gain([1.0, 0.0, 0.0, 0.0, 0.0]) == F64.infinity()
}

test "a shape that's near a minimum promises that minimum's cost" {
  points = [(-1.0, 1.0), (0.0, 2.1), (0.0, 1.9), (1.0, 4.0)].map(((x, y)) => vec3(x, y, 0.0))
  near = evaluate(Growth { scale: 2.1, rate: 0.7 }, points)
  expect near.cost > 0.08 and near.promised_cost().is_near(0.02, 1e-4)
}
