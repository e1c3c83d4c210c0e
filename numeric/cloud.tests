import vectors { vec2 }

test "a cloud's points map back to the caller's, each once" (grid: List<(i8, i8, i8)>) {
  points = grid.map(((x, y, z)) => vec3(F64(x) + 1000.0, F64(y), F64(z)))
  cloud = Cloud.of(points, 1, is_2d: false) catch _ {
    expect points.all(point => point == points[0])
    return
  }

  expect cloud.spread.length().is_near(1.0, 1e-12)
  expect cloud.spread.x + 1e-12 >= cloud.spread.y and cloud.spread.y + 1e-12 >= cloud.spread.z
  var different = List<V3>()
  for point in points { different.push_unique(point) }
  expect cloud.points.size == different.size
  for i, point in different {
    expect (cloud.position(cloud.points[i]) - point).length() < 1e-11
  }
}

test "2D points stay in their plane, even along a line" (x: i8, y: i8) {
  step = vec2(F64(x) + 0.1, F64(y) + 0.3)
  cloud = Cloud.for_curve(List.filled_by(7, i => step * F64(i)), :line)
  expect cloud.axes[2] == vec3(0.0, 0.0, 1.0)
  expect cloud.spread.y <= cloud.grain
}

test "the flat side of a very thin strip is found" {
  along = vec3(2.0, 3.0, 6.0) / 7.0
  across = vec3(3.0, -6.0, 2.0) / 7.0
  cloud = Cloud.of(
    List.filled_by(20, i => along * F64(i) + across * (F64(i % 2) * 1e-9)),
    3,
    is_2d: false,
  )
  expect cloud.axes[2].dot(along.cross(across)).abs().is_near(1.0, 1e-9)
  expect cloud.spread.z <= cloud.grain
}

test "a coordinate that can't be squared is refused, by its point's index" {
  bad = each(F64.nan(), F64.infinity(), -1.1e100)
  expect Cloud.of([vec3(0.0, 0.0, 0.0), vec3(1.0, 2.0, bad)], 3, is_2d: false) fails BadInput.point(
    1
  )
}

test "too few points, or points in one place, are refused" {
  point = vec3(0.1, 0.2, 0.3)
  expect Cloud.of([point], 2, is_2d: false) fails NoFit.too_few_points(2)
  expect Cloud.of([point, point, point], 2, is_2d: false) fails NoFit.coincident
}
