import random
import vectors { vec3 }

fn half_angle(middle: V3, rays: [V3]) -> F64 {
  rays.map(ray => middle.dot(ray).clamp(-1.0, 1.0).acos()).max() else 0.0
}

// The smallest cap has two rays at opposite ends of its rim, or else three on it.
fn least_half_angle(rays: [V3]) -> F64 {
  var least = F64.infinity()
  for a in rays {
    for b in rays {
      for c in rays {
        for way in [a + b, -(a + b), (b - a).cross(c - a)] {
          if way.normalize() is some(middle) { least = min(least, half_angle(middle, rays)) }
        }
      }
    }
  }

  least
}

test "a cap within a hemisphere is the smallest of all that two or three rays fix" (seed: u32) {
  var rng = random.new(seed)
  (length, width) = (each(0.1, 3.0), each(0.001, 0.1, 3.0))
  rays = List.filled_by(
    rng.between(2, 12),
    _ => vec3(length * rng.normal(), width * rng.normal(), 1.0).normalize_or_zero(),
  )
  expect half_angle(pole(rays), rays).is_near(least_half_angle(rays), 1e-7)
}

test "a cap of any size is within 0.1° of the smallest, from its pole to its rim" (seed: u32) {
  var rng = random.new(seed)
  (lift, width) = (each(0.0, 1.0), each(0.01, 1.0))
  rays = List.filled_by(
    rng.between(2, 14),
    _ => vec3(rng.normal(), width * rng.normal(), lift + rng.normal()).normalize_or_zero(),
  )
  expect half_angle(pole(rays), rays).to_degrees() <= least_half_angle(rays).to_degrees() + 0.1
}
