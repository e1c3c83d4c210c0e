// The center of a circle or a sphere, or the axis of a cylinder.

import vectors { Vec3, vec3 }
import ./cloud { Cloud, V2, V3 }
import ./round { RoundKind }

// `axis` is a unit vector. It's z for a circle, and a sphere ignores it.
pub data Hub { kind: RoundKind, center: V3, axis: V3 }

pub fn Hub.of_circle(center: V2) -> Hub {
  Hub { kind: :circle, center: Vec3.of(center, 0.0), axis: vec3(0.0, 0.0, 1.0) }
}

pub fn Hub.of_sphere(center: V3) -> Hub { Hub { kind: :sphere, center, axis: vec3(0.0, 0.0, 1.0) } }

// Returns the shortest way from the hub to a point.
pub fn Hub.way_to(self, point: V3) -> V3 {
  offset = point - @center
  if @kind is :cylinder { offset - @axis * offset.dot(@axis) } else { offset }
}

// These two convert from the caller's frame to the cloud's, and back. A cylinder's center comes
// back as the point of its axis that's nearest to the centroid.
pub fn Hub.into(self, cloud: Cloud) -> Hub {
  Hub { ..self, center: cloud.local(@center - cloud.origin) / cloud.unit, axis: cloud.local(@axis) }
}

pub fn Hub.out_of(self, cloud: Cloud) -> Hub {
  Hub { ..self, center: cloud.position(-@way_to(Vec3.zero())), axis: cloud.direction(@axis) }
}
