// The parts that the owner worked out answers for.

import vectors { vec2, vec3 }
import ./point_makers { V2, V3, cylindrical, heading }

pub fn dented_circle() -> List<V2> {
  [
    vec2(10.0, 0.0),
    vec2(0.0, 10.0),
    vec2(-10.0, 0.0),
    vec2(0.0, -10.0),
    vec2(5.97, 7.96),
    vec2(-8.0, 6.0),
    vec2(8.0, -6.02),
  ]
}

pub fn squashed_ball() -> List<V3> {
  [
    vec3(5.01, 0.0, 0.0),
    vec3(-5.01, 0.0, 0.0),
    vec3(0.0, 4.99, 0.0),
    vec3(0.0, -4.99, 0.0),
    vec3(0.0, 0.0, 5.0),
    vec3(0.0, 0.0, -5.0),
    vec3(3.0054, 0.0, 4.0072),
    vec3(0.0, 3.0054, 4.0072),
  ]
}

pub fn lobed_bore() -> List<V3> {
  rings = List.filled_by(36, i => {
    degrees = F64(i % 12 * 30)
    cylindrical(12.5 + 0.004 * (3.0 * degrees).to_radians().cos(), degrees, F64(i / 12 * 10))
  })

  rings + [45.0, 50.0, 55.0].map(degrees => cylindrical(12.496, degrees, 20.0))
}

// Two rings of four in a bore whose lower radius is 12.5. Whatever its taper, they lie exactly on
// a cylinder across it, whose radius is about 13.35.
pub fn tapered_bore(upper_radius: F64 = 12.51) -> List<V3> {
  [(12.5, 0.0), (upper_radius, 20.0)].flat_map(((r, z)) => {
    [vec3(r, 0.0, z), vec3(-r, 0.0, z), vec3(0.0, r, z), vec3(0.0, -r, z)].list()
  })
}

pub fn short_arc() -> List<V2> {
  distances = [50.002, 49.998, 50.002, 49.998, 50.001]
  List.filled_by(5, i => heading(F64(3 * i).to_radians()) * distances[i])
}

// One side is probed at the bottom, and the other at the top.
pub fn staggered_bore() -> List<V3> {
  [(-60, 0.0), (-60, 2.0), (120, 18.0), (120, 20.0)].flat_map(((from, height)) => {
    List.filled_by(5, i => cylindrical(12.5, F64(from + 30 * i), height))
  })
}
