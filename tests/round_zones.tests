import formfit { NoFit, Options, circle_zone, cylinder_zone, sphere_zone }
import vectors { vec2, vec3 }
import ./helpers/checks { are_near, is_pinned_at }
import ./helpers/point_makers { z_axis }
import ./helpers/worked_examples {
  dented_circle, lobed_bore, short_arc, squashed_ball, staggered_bore, tapered_bore,
}

const zigzag = [vec2(0.0, 0.0), vec2(1.0, 0.01), vec2(2.0, 0.0), vec2(3.0, 0.01), vec2(4.0, 0.002)]

test "a dented circle is rounder than least squares says, however often it's given" {
  points = List.filled(each(1, 2), dented_circle()).flat_map(once => once)
  zone = circle_zone(points)
  expect are_near([zone.width, zone.least_squares.form_error()], [0.0417, 0.0487])
  expect are_near([zone.shape.center.x, zone.shape.center.y], [-0.0208, -0.0208])
  expect is_pinned_at(zone.shape.radius, 10.0) and zone.deviations.size == points.size
}

test "a squashed ball is rounder than least squares says" {
  zone = sphere_zone(squashed_ball())
  expect are_near([zone.width, zone.least_squares.form_error()], [0.02, 0.0225])
}

test "extra points in one lobe of a bore don't pull its zone aside" {
  zone = cylinder_zone(lobed_bore())
  expect are_near([zone.width, zone.least_squares.form_error()], [0.008, 0.0094])
  expect is_pinned_at(zone.shape.radius, 12.5) and (zone.shape.axis - z_axis).length() < 1e-4
  expect (zone.shape.center - z_axis * (420.0 / 39.0)).length() < 1e-4
}

test "a tapered bore's zone follows the hint, though one across the bore is narrower" {
  hinted = cylinder_zone(tapered_bore(), Options { point_noise: 0.002, axis_hint: z_axis })
  expect hinted.width.is_near(0.01, 1e-4) and hinted.shape.radius is :pinned(_)
  expect (hinted.shape.axis - z_axis).length() < 0.001

  across = cylinder_zone(tapered_bore(), Options { point_noise: 0.002 })
  expect across.width < 1e-4
  expect across.shape.radius is :too_uncertain(radius) and radius.is_near(13.3487, 1e-4)
}

test "a bore that's probed on opposite sides at its two ends has a zone" {
  zone = cylinder_zone(staggered_bore())
  expect zone.width < 1e-12 and is_pinned_at(zone.shape.radius, 12.5)
  expect zone.shape.coverage.angle.to_degrees().is_near(300.0, 1e-6)
}

test "a short arc has a zone, whose radius is flagged" {
  zone = circle_zone(short_arc())
  expect zone.width.is_near(0.004, 1e-4)
  expect zone.shape.radius is :arc_too_short(radius) and radius.is_near(50.0, 1e-4)
}

test "a round zone that would be narrowest when flat gets a very large radius" {
  zone = circle_zone(zigzag)
  expect zone.width.is_near(0.01, 1e-7)
  expect zone.shape.radius is :arc_too_short(radius) and radius > 1e7

  // The same zigzag runs both ways across this plate.
  plate = List.filled_by(25, i => {
    vec3(F64(i / 5), F64(i % 5), if i == 24 { 0.002 } else { 0.01 * F64(i % 2) })
  })

  ball = sphere_zone(plate)
  expect ball.width.is_near(0.01, 1e-6)
  expect ball.shape.radius is :arc_too_short(ball_radius) and ball_radius > 1e7
  bore = cylinder_zone(plate)
  expect bore.width.is_near(0.01, 1e-6)
  expect bore.shape.radius is :arc_too_short(bore_radius) and bore_radius > 1e7
}

test "a zone's radius is flagged if either it or the least-squares one has too short an arc" {
  own = circle_zone(zigzag, Options { min_arc: 0.001 })
  expect own.least_squares.shape.radius is :too_uncertain(_)
  expect own.shape.radius is :arc_too_short(_)

  // These points span 12° about the zone's center, and 11.93° about that of least squares.
  limit = each(11.9, 11.96)
  zone = circle_zone(short_arc(), Options { min_arc: F64(limit).to_radians() })
  expect zone.shape.coverage.angle.to_degrees().is_near(12.0, 1e-6)
  expect if limit == 11.9 {
    zone.shape.radius is :pinned(_)
  } else {
    zone.shape.radius is :arc_too_short(_)
  }
}

test "points along a straight line have no round zone" {
  expect circle_zone([vec2(0.0, 0.0), vec2(1.0, 1.0), vec2(2.0, 2.0)]) fails NoFit.collinear
}
