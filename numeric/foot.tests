import math { tau }

// Walks around the ellipse, and then around the best stretch of it more finely, and so on.
fn distance_by_search(a: F64, b: F64, point: V2) -> F64 {
  var best = 0.0, span = tau
  for _ in 0..8 {
    angles = List.filled_by(201, i => best + span * (F64(i) / 200.0 - 0.5))
    best = angles.min_by(angle => gap(a, b, angle, point.abs())) else panic("there are angles")
    span /= 50.0
  }

  is_inside = (point.x / a).powi(2) + (point.y / b).powi(2) < 1.0
  gap(a, b, best, point.abs()) * if is_inside { -1.0 } else { 1.0 }
}

fn gap(a: F64, b: F64, angle: F64, point: V2) -> F64 {
  (vec2(a * angle.cos(), b * angle.sin()).abs() - point).length()
}

test "the distance is the one that a search finds" (x: i8, y: i8) {
  b = each(10.0, 9.999, 4.0, 0.01)
  point = vec2(F64(x), F64(y)) / 8.0
  expect nearest(10.0, b, point).distance.is_near(distance_by_search(10.0, b, point), 1e-10)
}

test "the center, the axes and the cusp of the evolute are no trouble" {
  point = vec2(
    each(0.0, 1.0, 3.2 - 1e-12, 3.2, 3.2 + 1e-12, 5.0, 9.0),
    each(0.0, 1e-300, 1e-15, -1e-9, 3.0),
  )
  expect nearest(5.0, 3.0, point).distance.is_near(distance_by_search(5.0, 3.0, point), 1e-12)
}
