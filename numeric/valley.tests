import math { tau }
import vectors { vec3 }
import ./cloud { Cloud }

// Two staggered rings far apart, with one point a little off. The cylinders that lie across them
// fit nearly alike whichever way they point, which makes a long, narrow valley.
fn far_rings() -> Cloud {
  points = List.filled_by(8, i => {
    (angle, radius) = (tau * F64(i) / 8.0, if i == 0 { 1.001 } else { 1.0 })
    vec3(radius * angle.cos(), radius * angle.sin(), 60.0 * F64(i % 2))
  })

  Cloud.for_surface(points, :cylinder)
}

test "a valley is followed to its bottom, past where the solver gives up" {
  cloud = far_rings()
  angle = each(0.3, 1.0, 2.0)
  start = Round.guess(:cylinder, cloud.points, vec3(0.0, angle.cos(), angle.sin()))
    else panic("the points are spread out")
  stopped = solver.refine(start, cloud.points)
  lowest = bottom(stopped.model, cloud.points)
  expect not stopped.has_settled and lowest.has_settled and lowest.cost < stopped.cost

  // The valley runs around the cloud's long axis, and rises on both sides.
  along = lowest.model.along
  for turn in [-0.01, 0.01] {
    axis = along + vec3(1.0, 0.0, 0.0).cross(along) * turn
    expect best_along(axis, lowest.model, cloud.points).cost > lowest.cost
  }
}

test "a saddle is left behind, though it has no slope" {
  // Seen from straight above an ellipse is no circle, but it is from a tilt to either side.
  points = List.filled_by(8, i => {
    angle = tau * F64(i) / 8.0
    vec3(1.25 * angle.cos(), angle.sin(), 0.0)
  })

  start =
    Round.guess(:cylinder, points, vec3(0.0, 0.0, 1.0)) else panic("the points are spread out")
  stopped = solver.refine(start, points)
  expect stopped.has_settled and stopped.model.radius() > 1.1
  expect bottom(stopped.model, points).model.radius().is_near(1.0, 1e-9)
}
