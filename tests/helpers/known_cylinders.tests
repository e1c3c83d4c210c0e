// Cylinders that points are known to lie on, and whether a fit's uncertainties reach them.

import formfit { Cylinder }
import math { tau }
import random { Rng }
import vectors { Vec3 }
import ./point_makers { Pose, V3, heading, log_uniform, uniform }

// A cylinder of this radius about the pose's z axis, which the points are known to lie on.
pub data Part { pose: Pose, radius: F64 }

pub fn Part.nearest(self, point: V3) -> V3 {
  on_axis = @pose.at(0.0, 0.0, (point - @pose.origin).dot(@pose.z))
  on_axis + (point - on_axis).normalize_or_zero() * @radius
}

// The slack is for the noise, which moves even the right fit a little away from the part.
pub fn reaches(cylinder: Cylinder, part: Part, points: [V3]) -> Bool {
  slack = 0.002
  radius = cylinder.radius.even_if_flagged()
  height = points.sum(point => (point - part.pose.origin).dot(part.pose.z)) / F64(points.size)
  shift = (part.pose.at(0.0, 0.0, height) - cylinder.center.value).abs()
  radius.value.is_near(part.radius, radius.uncertainty + slack * part.radius)
    and angle_to(cylinder, part.pose.z) <= cylinder.axis.uncertainty + slack
    and (shift - cylinder.center.uncertainty).max(Vec3.zero()).length() <= slack * part.radius
}

pub fn angle_to(cylinder: Cylinder, axis: V3) -> F64 {
  cylinder.axis.value.cross(axis).length().atan2(cylinder.axis.value.dot(axis).abs())
}

// Returns a narrow cylinder, a wider one that crosses it, and points that are on both.
pub fn crossing(count: Size, edit rng: Rng) -> (Part, Part, List<V3>) {
  pose = Pose.random(edit rng)
  narrow = Part { pose, radius: log_uniform(edit rng, 0.001, 1000.0) }
  lean = heading(uniform(edit rng, 0.7, 1.5))
  offset = narrow.radius * uniform(edit rng, 0.0, 0.1)
  wide = Part {
    pose: Pose {
      origin: pose.at(0.0, offset, 0.0),
      x: pose.x * lean.x - pose.z * lean.y,
      y: pose.y,
      z: pose.x * lean.y + pose.z * lean.x,
    },
    radius: narrow.radius * uniform(edit rng, 1.2, 2.0),
  }

  points = List.filled_by(count, i => {
    around = heading(tau * (F64(i) + uniform(edit rng, 0.0, 0.5)) / F64(count)) * narrow.radius
    side = (wide.radius.powi(2) - (around.y - offset).powi(2)).sqrt()
    pose.at(
      around.x,
      around.y,
      (around.x * lean.x + if i % 2 == 0 { side } else { -side }) / lean.y,
    )
  })

  (narrow, wide, points)
}
