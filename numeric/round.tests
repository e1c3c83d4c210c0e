import random

test "slopes match the change in distance over a small step" (seed: u32) {
  var rng = random.new(seed)
  kind = each(RoundKind.all)
  step = [rng.normal(), rng.normal(), rng.normal(), rng.normal(), rng.normal()]
  round = Round.flat(kind).moved(step) else panic("any step is allowed")
  point = vec3(rng.normal(), rng.normal(), rng.normal())
  slopes = round.distance(point).1
  for i in 0..kind.parameters {
    change = distance_after(round, i, 1e-6, point) - distance_after(round, i, -1e-6, point)
    expect slopes[i].is_near(change / 2e-6, 1e-6)
  }
}

fn distance_after(round: Round, parameter: Int, change: F64, point: V3) -> F64 {
  var step = [0.0; 5]
  step[parameter] = change
  (round.moved(step) else panic("any step is allowed")).distance(point).0
}

test "the algebraic guess is exact for exact points" {
  points = [vec3(6.0, 2.0, 0.0), vec3(4.0, 6.0, 0.0), vec3(1.0, 7.0, 0.0), vec3(5.0, 5.0, 0.0)]
  round = Round.guess(:circle, points, vec3(0.0, 0.0, 1.0)) else panic("the points differ")
  expect (round.center() - vec3(1.0, 2.0, 0.0)).length() < 1e-12
  expect round.radius().is_near(5.0, 1e-12)
}
