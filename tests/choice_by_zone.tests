import formfit { BadInput, SurfaceKind, circle_zone, cylinder_zone, line_zone }
import formfit { Options, simplest_curve, simplest_curve_by_zone, simplest_surface }
import formfit { plane_zone, simplest_surface_by_zone, sphere_zone }
import random
import vectors { vec2 }
import ./helpers/point_makers { Pose, V2, shaken, sleeve, uniform, z_axis }
import ./helpers/worked_examples { lobed_bore, tapered_bore }

fn bumped_edge() -> List<V2> {
  List.filled_by(21, i => vec2(F64(i), if i == 10 { 0.018 } else { 0.0 }))
}

test "an edge with a bump is an ellipse by least squares, and a line by zone" {
  expect simplest_curve(bumped_edge(), 0.01).chosen is some(fit) and fit.shape is :ellipse(_)
  choice = simplest_curve_by_zone(bumped_edge(), 0.01)
  :line(zone) = (choice.chosen else panic("one is chosen")) else panic("it's a line")
  expect zone.width.is_near(0.018, 1e-12) and choice.rejected.is_empty()
  expect zone.shape.point.y.is_near(0.009, 1e-12) and zone.shape.direction.x.is_near(1.0, 1e-12)
}

test "the tolerance is for each side, so a zone of 0.018 meets 0.009 and not 0.008" {
  expect simplest_curve_by_zone(bumped_edge(), 0.009, [:line]).chosen is not none
  choice = simplest_curve_by_zone(bumped_edge(), 0.008, [:line])
  expect choice.chosen is none
  expect choice.rejected is [:out_of_tolerance(:line(zone))] and zone.width.is_near(0.018, 1e-12)
}

test "an oval that's just outside a circle's zone is judged as a least-squares ellipse" {
  oval = [
    vec2(10.01, 0.0),
    vec2(0.0, 9.99),
    vec2(-10.01, 0.0),
    vec2(0.0, -9.99),
    vec2(6.0054, 8.0072),
    vec2(8.0072, 6.0054),
    vec2(-5.9946, -7.9928),
  ]

  expect simplest_curve_by_zone(oval, 0.0101).chosen is some(:circle(zone))
    and zone.width.is_near(0.02, 1e-4)

  choice = simplest_curve_by_zone(oval, 0.0099)
  chosen = choice.chosen else panic("an ellipse fits")
  expect chosen is :least_squares_ellipse(fit) and fit.max_deviation().is_near(0.0049, 1e-4)
  expect chosen.kind() == :ellipse and chosen.width() is none
  [:out_of_tolerance(line), :out_of_tolerance(circle)] =
    choice.rejected else panic("two fell short")
  expect line.kind() == :line and line.width() == line_zone(oval).width
  expect circle.kind() == :circle and circle.width() == circle_zone(oval).width
}

test "a bore that least squares would scrap is chosen by zone" {
  expect simplest_surface(lobed_bore(), 0.0041).chosen is none
  expect simplest_surface_by_zone(lobed_bore(), 0.0041).chosen is some(:cylinder(_))
  expect simplest_surface_by_zone(lobed_bore(), 0.0039).chosen is none
}

test "the choice follows a hint" {
  options = Options { point_noise: 0.002, axis_hint: z_axis }
  expect simplest_surface_by_zone(tapered_bore(), 0.004, [:cylinder], options).chosen is none
}

test "the simplest allowed surface whose zone is at most twice the tolerance is chosen" (
  seed: u32,
) {
  set_time_limit(120s)
  var rng = random.new(seed)
  (length, degrees) = (uniform(edit rng, 0.5, 5.0), uniform(edit rng, 10.0, 200.0))
  points = shaken(sleeve(Pose.random(edit rng), 5.0, length, degrees, 12, edit rng), 0.01, edit rng)
  widths = [plane_zone(points).width, sphere_zone(points).width, cylinder_zone(points).width]
  half = widths[rng.below(3)] / 2.0
  tolerance = if rng.below(2) == 0 { half } else { half.nextafter(0.0) }
  allowed = SurfaceKind.all.filter(_ => rng.below(4) > 0)
  expected = allowed.first_where(kind => widths[Int(kind)] <= 2.0 * tolerance)

  choice = simplest_surface_by_zone(points, tolerance, allowed.reversed())
  expect choice.chosen.map(zone => zone.kind()) == expected
  expect choice.rejected.size == (allowed.find_where(kind => kind == expected) else allowed.size)
  for i, rejection in choice.rejected {
    expect rejection is :out_of_tolerance(zone) and zone.width() == widths[Int(allowed[i])]
  }
}

test "a shape that has no fit is rejected with the reason, and bad input fails" {
  points = [vec2(0.0, 0.0), vec2(4.0, 0.0), vec2(4.0, 3.0), vec2(0.0, 5.0)]
  expect simplest_curve_by_zone(points, 0.001).rejected
    is [_, _, :no_fit(:ellipse, :too_few_points(5))]
  expect simplest_curve_by_zone(points, 100.0, []).chosen is none
  expect simplest_curve_by_zone(points, each(-0.1, F64.nan())) fails BadInput.option("tolerance")
  expect simplest_curve_by_zone(points + [vec2(F64.nan(), 0.0)], 1.0) fails BadInput.point(4)
  expect simplest_surface_by_zone([], -1.0) fails BadInput.option("tolerance")
}
