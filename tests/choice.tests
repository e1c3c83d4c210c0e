import formfit {
  BadInput, CurveKind, SurfaceKind, fit_circle, fit_line, simplest_curve, simplest_surface,
}
import random
import vectors { vec2 }
import ./helpers/point_makers {
  Pose, V2, V3, arc, cap, elliptic_arc, rings, shaken, shaken_2d, sleeve,
}

fn curve_kind(points: [V2], tolerance: F64, allowed: [CurveKind] = CurveKind.all) -> CurveKind? {
  simplest_curve(points, tolerance, allowed).chosen.map(fit => fit.shape.kind())
}

fn surface_kind(
  points: [V3],
  tolerance: F64,
  allowed: [SurfaceKind] = SurfaceKind.all,
) -> SurfaceKind? {
  simplest_surface(points, tolerance, allowed).chosen.map(fit => fit.shape.kind())
}

test "a tighter tolerance calls for a less simple curve, until none will do" {
  var rng = random.new(1)
  points = shaken_2d(elliptic_arc(10.0, 9.0, 0.3, 0.2, 170.0, 40), 0.001, edit rng)
  expect curve_kind(points, 10.0) == :line
  expect curve_kind(points, 0.5) == :circle
  expect curve_kind(points, 0.005) == :ellipse
  expect curve_kind(points, 0.0001) is none
}

test "each surface is recognized" (seed: u32) {
  var rng = random.new(seed)
  pose = Pose.random(edit rng)
  plate = List.filled_by(30, _ => pose.at(rng.normal(), rng.normal(), 0.0))
  ball = cap(pose, 5.0, 90.0, 30, edit rng)
  shaft = sleeve(pose, 5.0, 10.0, 90.0, 30, edit rng)
  expect surface_kind(shaken(plate, 0.001, edit rng), 0.01) == :plane
  expect surface_kind(shaken(ball, 0.001, edit rng), 0.01) == :sphere
  expect surface_kind(shaken(shaft, 0.001, edit rng), 0.01) == :cylinder
}

test "a deviation that equals the tolerance meets it" {
  points = arc(vec2(0.0, 0.0), 50.0, 1.0, 10.0, 9)
  worst = fit_line(points).max_deviation()
  expect curve_kind(points, worst) == :line
  expect curve_kind(points, worst.nextafter(0.0)) == :circle
}

test "only allowed shapes are tried, and their order doesn't matter" {
  points = arc(vec2(0.0, 0.0), 5.0, 0.0, 200.0, 20)
  expect curve_kind(points, 100.0, [:ellipse, :circle, :ellipse]) == :circle
  expect curve_kind(points, 0.01, [:line]) is none
  expect curve_kind(points, 100.0, []) is none
}

test "two rings of a bore also lie on a sphere, which is simpler" {
  var rng = random.new(2)
  points = rings(Pose.random(edit rng), 4.0, [0.0, 9.0], 8)
  expect surface_kind(points, 0.001) == :sphere
  expect surface_kind(points, 0.001, [:plane, :cylinder]) == :cylinder
}

test "a short arc is still chosen, with its flag" {
  fit = simplest_curve(arc(vec2(0.0, 0.0), 50.0, 1.0, 10.0, 9), 0.001).chosen
    else panic("a circle fits")
  expect fit.shape is :circle(circle) and circle.radius is :arc_too_short(_)
}

test "each rejected shape comes with its fit, or the reason that it has none" {
  points = [vec2(0.0, 0.0), vec2(4.0, 0.0), vec2(4.0, 3.0), vec2(0.0, 5.0)]
  choice = simplest_curve(points, 0.001)
  expect choice.chosen is none
  [:out_of_tolerance(line), :out_of_tolerance(circle), last] =
    choice.rejected else panic("three were tried")
  expect line.deviations == fit_line(points).deviations
  expect circle.deviations == fit_circle(points).deviations
  expect last is :no_fit(:ellipse, :too_few_points(5))
}

test "bad input fails, and isn't taken for a shape that doesn't fit" {
  points = arc(vec2(0.0, 0.0), 5.0, 0.0, 200.0, 20)
  expect simplest_curve(points, each(-0.1, F64.nan())) fails BadInput.option("tolerance")
  expect simplest_curve(points + [vec2(F64.nan(), 0.0)], 1.0) fails BadInput.point(20)
  expect simplest_surface([], -1.0) fails BadInput.option("tolerance")
}
