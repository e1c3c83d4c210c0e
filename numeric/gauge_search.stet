// Finds the hub of a plug or a ring, starting from that of the least-squares shape.

import ./cloud { Cloud, V3 }
import ./directions { side_of }
import ./hub { Hub }
import ./minimax { Goal }
import ./search
import ./simplex { Piece }
import ./solver { Model, ParameterCount, Row }

// A step shifts the hub along `x`, `y` and its axis, and then tilts the axis toward `x` and `y`.
data Pose { hub: Hub, x: V3, y: V3 }

fn Pose.of(hub: Hub) -> Pose {
  x = side_of(hub.axis)
  Pose { hub, x, y: hub.axis.cross(x) }
}

Pose is Model {
  fn parameter_count(self) -> ParameterCount { 5 }

  fn distance(self, point: V3) -> (F64, Row) {
    way = @hub.way_to(point)
    distance = way.length()

    // Any direction will do for a point at the hub.
    inward = if distance > 0.0 { way / -distance } else { @x }
    (u, v, height) = (inward.dot(@x), inward.dot(@y), (point - @hub.center).dot(@hub.axis))
    (distance, [u, v, inward.dot(@hub.axis), u * height, v * height])
  }

  fn moved(self, step: Row) -> Pose? {
    center = @hub.center + @x * step[0] + @y * step[1] + @hub.axis * step[2]
    axis = try (@hub.axis + @x * step[3] + @y * step[4]).normalize()
    x = try @y.cross(axis).normalize()
    Pose { hub: Hub { ..@hub, center, axis }, x, y: axis.cross(x) }
  }
}

// Returns `size` for each part of a step that this kind of hub has, and 0 for the rest.
fn Pose.parts(self, size: F64) -> Row {
  match @hub.kind {
    :circle => [size, size, 0.0, 0.0, 0.0]
    :sphere => [size, size, size, 0.0, 0.0]
    :cylinder => [size, size, 0.0, size, size]
  }
}

// A plug that the points hold is no larger than a ring about them. This leaves room for a tilt.
const max_growth = 2.0

// The least-squares hub, and its distance from the farthest point, in the cloud's frame.
pub type Start { pose: Pose, radius: F64 }

// `fitted` is in the caller's frame.
pub fn Start.of(fitted: Hub, cloud: Cloud) -> Start {
  pose = Pose.of(fitted.into(cloud))
  Start { pose, radius: Goal.ring.level(cloud.points.map(point => pose.distance(point).0)) }
}

// Returns the gauge's hub in the caller's frame, or none for a plug that grows out of the points.
pub fn Start.tightest(self, goal: Goal, cloud: Cloud) -> Hub? {
  (strides, limit) = (@pose.parts(min(@radius, 1.0)), max_growth * @radius)
  found = minimax.settle(@pose, goal, strides, cloud.points, -limit)
  if goal is :plug and cloud.points.all(point => found.distance(point).0 > limit) { return none }

  found.hub.out_of(cloud)
}

pub fn Start.is_hemmed_in(self, cloud: Cloud) -> Bool {
  // A half circle mustn't pass for more than that by the rounding of its center.
  margin = max(1e-9, 16.0 * cloud.grain / @radius)
  @pose.is_hemmed_in_by(search.sample(cloud.points), margin)
    or @pose.is_hemmed_in_by(cloud.points, margin)
}

// Whether every small move brings the hub nearer to some point, by more than `margin` times the
// move's largest part. It takes each part in turn as that, and lets the others do their best.
fn Pose.is_hemmed_in_by(self, points: [V3], margin: F64) -> Bool {
  var approaches = points.map(point => Piece { value: 0.0, slopes: @distance(point).1 }.negated())
  for part, size in @parts(1.0) {
    if size == 0.0 { continue }

    var bounds = @parts(1.0)
    bounds[part] = 0.0
    for sign in [1.0, -1.0] {
      for edit approach in approaches { approach.value = sign * approach.slopes[part] }
      if simplex.highest(approaches, simplex.best_step(approaches, bounds)) <= margin {
        return false
      }
    }
  }

  true
}
