// Times each kind of shape on a large scan, both of its own shape and of the others.
// The argument is the number of points, which is a million by default.

import formfit { CurveKind, SurfaceKind, fit_curve, fit_surface }
import random
import vectors { vec2, vec3 }

fn curve_points(kind: CurveKind, count: Size, edit rng: random.Rng) -> List<formfit.Point2> {
  List.filled_by(count, _ => {
    t = 4.0 * rng.float()
    vec2(rng.normal(), rng.normal()) * 0.01 + match kind {
      :line => vec2(3.0 * t, 2.0 * t)
      :circle => vec2(t.cos(), t.sin()) * 10.0
      :ellipse => vec2(10.0 * t.cos(), 6.0 * t.sin())
    }
  })
}

fn surface_points(kind: SurfaceKind, count: Size, edit rng: random.Rng) -> List<formfit.Point3> {
  List.filled_by(count, _ => {
    (t, u) = (4.0 * rng.float(), rng.float())
    vec3(rng.normal(), rng.normal(), rng.normal()) * 0.01 + match kind {
      :plane => vec3(3.0 * t, 10.0 * u, t)
      :sphere => vec3(t.cos() * u.cos(), t.sin() * u.cos(), u.sin()) * 10.0
      :cylinder => vec3(t.cos(), t.sin(), 3.0 * u) * 10.0
    }
  })
}

fn main() {
  count =
    Size.of((Env.args().first()?.to_int()) else 1_000_000) else panic("the count can't be negative")
  var rng = random.new(1)
  for source in CurveKind.all {
    points = curve_points(source, count, edit rng)
    for kind in CurveKind.all {
      start = Clock.monotonic()
      print_row(
        kind.name,
        source.name,
        fit_curve(points, kind).rms_deviation(),
        Clock.monotonic() - start,
      )
    }
  }

  for source in SurfaceKind.all {
    points = surface_points(source, count, edit rng)
    for kind in SurfaceKind.all {
      start = Clock.monotonic()
      print_row(
        kind.name,
        source.name,
        fit_surface(points, kind).rms_deviation(),
        Clock.monotonic() - start,
      )
    }
  }
}

fn print_row(kind: Str, source: Str, rms: F64, time: Duration) {
  Console.print("{kind.pad_end(8)} on {source.pad_end(8)}  rms {rms.to_fixed(7)}  {time.ms()} ms")
}
