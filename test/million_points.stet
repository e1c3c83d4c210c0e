// Checks a bore's zone, gauges and diameters on a scan of a million points. bench/zones.stet times
// the searches.

import formfit { BareCylinder }
import math { tau }
import vectors { vec3 }

fn check(name: Str, shape: BareCylinder, expected: F64) {
  if not (shape.radius is :pinned(radius) and radius.is_near(expected, 1e-8)) {
    panic("the {name} is {shape.radius}, and not {expected}")
  }

  size = formfit.diameter(shape, 4.0, :inside)
  if not size.is_near(2.0 * expected + 4.0, 2e-8) { panic("the {name}'s diameter is {size}") }
}

fn main() {
  // The bore has three lobes, and the points crowd toward one side of it.
  points = List.filled_by(1_000_000, i => {
    angle = tau * (F64(i % 50_000) / 50_000.0).powi(2)
    radius = 12.5 + 0.004 * (3.0 * angle).cos()
    vec3(radius * angle.cos(), radius * angle.sin(), F64(i / 50_000))
  })

  zone = formfit.cylinder_zone(points)
  if not zone.width.is_near(0.008, 1e-8) { panic("the zone is {zone.width} wide") }
  check("zone's middle", zone.shape, 12.5)
  check("plug", formfit.cylinder_plug(points).shape, 12.496)
  check("ring", formfit.cylinder_ring(points).shape, 12.504)
}
