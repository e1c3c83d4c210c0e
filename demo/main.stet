// Inspects an outline that was traced from a picture, and a bore that was probed on a machine.

import formfit { Curve, Fit, Point2, Point3, Shape, Surface }
import math { tau }
import vectors { vec2, vec3 }

fn main() {
  // The pixels along the rim of a coin that was photographed at a slant.
  rim = List.filled_by(60, i => {
    angle = tau * F64(i) / 72.0
    exact = vec2(120.0 * angle.cos(), 90.0 * angle.sin()).rotate(vec2(0.8, 0.6))
    (exact + vec2(320.0, 240.0)).map(F64.round)
  })

  inspect_outline("The rim of a coin", rim, 1.0)

  // A rounded corner, of which the picture shows only a little.
  corner =
    List.filled_by(41, i => vec2(F64(2 * i), (F64(200 * 200 - (2 * i - 40).pow(2)).sqrt()).round()))
  inspect_outline("A glimpse of a corner", corner, 1.0)

  // Three rings of seven points, in a slightly tapered bore that the chuck has left with three
  // lobes.
  bore = List.filled_by(21, i => {
    angle = tau * F64(i % 7) / 7.0
    radius = 12.5 + 0.004 * (3.0 * angle + 0.1).cos() + 0.00002 * F64(i / 7)
    vec3(40.0 + radius * angle.cos(), 25.0 + radius * angle.sin(), -5.0 * F64(i / 7))
  })

  inspect_part("A bore", bore, 0.01)
  inspect_part("The same bore", bore, 0.002)
}

fn inspect_outline(title: Str, points: [Point2], tolerance: F64) {
  Console.print("{title}, to within {tolerance} px")
  choice = formfit.simplest_curve(points, tolerance)
  for rejection in choice.rejected {
    match rejection {
      :out_of_tolerance(fit) => print_miss(fit.shape.kind().name, fit)
      :no_fit(kind, why) => Console.print("  no {kind.name}: {why}")
    }
  }

  fit = choice.chosen else {
    Console.print("  no shape meets the tolerance")
    return
  }

  print_curve(fit.shape)
  print_form(fit)
}

fn inspect_part(title: Str, points: [Point3], tolerance: F64) {
  Console.print("{title}, to within {tolerance} mm")
  choice = formfit.simplest_surface(points, tolerance)
  for rejection in choice.rejected {
    match rejection {
      :out_of_tolerance(fit) => print_miss(fit.shape.kind().name, fit)
      :no_fit(kind, why) => Console.print("  no {kind.name}: {why}")
    }
  }

  fit = choice.chosen else {
    Console.print("  no shape meets the tolerance")
    return
  }

  print_surface(fit.shape)
  print_form(fit)
}

fn print_miss<S: Shape>(name: Str, fit: Fit<S>) {
  Console.print("  the best {name} misses by {fit.max_deviation().to_fixed(3)}")
}

fn print_curve(curve: Curve) {
  match curve {
    :line(line) => Console.print("  a line, {line.length.to_fixed(1)} long")
    :circle(circle) => {
      Console.print("  a circle of radius {circle.radius}")
      print_coverage(circle.coverage)
    }
    :ellipse(ellipse) => {
      Console.print("  an ellipse with semi-axes {ellipse.semi_major} and {ellipse.semi_minor}")
      Console.print("  centered at x = {ellipse.center.x()}, y = {ellipse.center.y()}")
      print_coverage(ellipse.coverage)
    }
  }
}

fn print_surface(surface: Surface) {
  match surface {
    :plane(plane) =>
      Console.print("  a plane, {plane.length.to_fixed(1)} by {plane.width.to_fixed(1)}")
    :sphere(sphere) => {
      Console.print("  a sphere of radius {sphere.radius}")
      print_coverage(sphere.coverage)
    }
    :cylinder(cylinder) => {
      Console.print("  a cylinder of radius {cylinder.radius}")
      Console.print(
        "  whose axis passes through x = {cylinder.center.x()}, y = {cylinder.center.y()}"
      )
      print_coverage(cylinder.coverage)
    }
  }
}

fn print_coverage(coverage: formfit.Coverage) {
  Console.print("  the points span {(100.0 * coverage.fraction).to_fixed(0)}% of it")
}

fn print_form<S: Shape>(fit: Fit<S>) {
  Console.print("  point {fit.highest.index} is highest, at {fit.highest.deviation.to_fixed(4)}")
  Console.print("  point {fit.lowest.index} is lowest, at {fit.lowest.deviation.to_fixed(4)}")
}
