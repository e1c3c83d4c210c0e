// Times each zone and gauge on large scans of good parts, beside the least-squares fit.
// The argument is the number of points, which is a million by default.

import formfit { BadInput, NoFit, NoGauge, Point3 }
import math { tau }
import random
import vectors { vec3 }

type Kind = line | circle | plane | sphere | cylinder

// An oval part that has no noise is the hardest, since thousands of points are nearly the worst.
table Part | noise: F64 | ovality: F64 | degrees: F64 {
  noisy    | 0.001      | 0.0          | 360.0
  oval     | 0.0        | 0.01         | 360.0
  exact    | 0.0        | 0.0          | 360.0
  half     | 0.001      | 0.0          | 179.0
}

// The points go round in a spiral, as a scan does.
fn scan(kind: Kind, part: Part, count: Size) -> List<Point3> {
  var rng = random.new(1)
  List.filled_by(count, i => {
    share = (F64(i) + 0.5) / F64(count)
    turns = if kind is :line | :circle { share } else { share * 997.0 }
    t = (turns - turns.floor()) * part.degrees.to_radians()
    error = part.noise * rng.normal() + part.ovality * (2.0 * t).cos() * (1.0 + share)
    around = vec3(t.cos(), t.sin(), 0.0)
    up = 2.0 * share - 1.0
    match kind {
      :line => vec3(t * 10.0, error, 0.0)
      :circle => around * (10.0 + error)
      :plane => vec3(t * 10.0, share * tau, error)
      :sphere => (around * (1.0 - up * up).sqrt() + vec3(0.0, 0.0, up)) * (10.0 + error)
      :cylinder => around * (10.0 + error) + vec3(0.0, 0.0, 15.0 * up)
    }
  })
}

fn time(name: Str, call: fn() -> Int fails BadInput | NoFit | NoGauge) -> Text {
  start = Clock.monotonic()
  note = (if call() > 0 { "" } else { " (empty)" }) catch _ { " (refused)" }
  "  {name} {(Clock.monotonic() - start).ms()} ms{note}"
}

fn time_all(kind: Kind, points: [Point3]) -> Text {
  flat = points.map(point => point.xy())
  match kind {
    :line => time("fit", () => formfit.fit_line(flat).deviations.size)
      + time("zone", () => formfit.line_zone(flat).deviations.size)
    :circle => time("fit", () => formfit.fit_circle(flat).deviations.size)
      + time("zone", () => formfit.circle_zone(flat).deviations.size)
      + time("plug", () => formfit.circle_plug(flat).deviations.size)
      + time("ring", () => formfit.circle_ring(flat).deviations.size)
    :plane => time("fit", () => formfit.fit_plane(points).deviations.size)
      + time("zone", () => formfit.plane_zone(points).deviations.size)
    :sphere => time("fit", () => formfit.fit_sphere(points).deviations.size)
      + time("zone", () => formfit.sphere_zone(points).deviations.size)
      + time("plug", () => formfit.sphere_plug(points).deviations.size)
      + time("ring", () => formfit.sphere_ring(points).deviations.size)
    :cylinder => time("fit", () => formfit.fit_cylinder(points).deviations.size)
      + time("zone", () => formfit.cylinder_zone(points).deviations.size)
      + time("plug", () => formfit.cylinder_plug(points).deviations.size)
      + time("ring", () => formfit.cylinder_ring(points).deviations.size)
      + time("choice", () => formfit.simplest_surface(points, 0.05).rejected.size)
      + time("by zone", () => formfit.simplest_surface_by_zone(points, 0.05).rejected.size)
  }
}

fn main() {
  count =
    Size.of((Env.args().first()?.to_int()) else 1_000_000) else panic("the count can't be negative")
  for kind in Kind.all {
    for part in Part.all {
      Console.print(
        "{part.name.pad_end(5)} {kind.name.pad_end(8)}{time_all(kind, scan(kind, part, count))}"
      )
    }
  }
}
