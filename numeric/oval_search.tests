import random
import ./parabola
import ./solver

// With only its first four starts, the search loses to these about one time in 15.
test "on a few rough points, random starts lead to no better ellipse" {
  var rng = random.new(each(0..100))
  thickness = each(1.0, 0.1)
  points = List.filled_by(9, _ => vec2(rng.normal(), thickness * rng.normal()))
  cloud = Cloud.for_curve(points, :ellipse)
  found = solve(cloud, parabola.solve(cloud)?.model.oval)
  for _ in 0..30 {
    (angle, a) = (3.0 * rng.normal(), 1.0 + 3.0 * rng.float())
    center = vec2(rng.normal(), thickness * rng.normal())
    start = Oval.of(center, vec2(angle.cos(), angle.sin()), a, a * (0.05 + 0.9 * rng.float()))
      else panic("it's an ellipse")
    expect found.cost <= solver.refine(start, cloud.points).cost * (1.0 + 1e-6)
  }
}
