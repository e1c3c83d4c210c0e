test "a few points that are off a dense line are among its landmarks, however long it is" {
  line = List.filled_by(2000, i => vec3(F64(i), 0.0, 0.0))
  cloud = Cloud.for_surface(
    line + [vec3(7.0, 1.0, 0.0), vec3(9.0, 0.0, 1.0), vec3(8.0, 1.0, 1.0)],
    :cylinder,
  )
  chosen = landmarks(cloud)
  expect cloud.points.last_items(3).all(point => chosen.has(point))
}
