// Finds the narrowest zone between two lines or two planes, starting from the least-squares one.

import vectors { vec3 }
import ./cloud { Cloud, V3 }
import ./minimax { Goal }
import ./solver { Model, ParameterCount, Row }

// A step moves it along `normal`, tilts that toward `along`, and tilts it toward `across`.
data Flat { offset: F64, normal: V3, along: V3, across: V3 }

Flat is Model {
  fn parameter_count(self) -> ParameterCount { 3 }

  fn distance(self, point: V3) -> (F64, Row) {
    (point.dot(@normal) - @offset, [-1.0, point.dot(@along), point.dot(@across), 0.0, 0.0])
  }

  fn moved(self, step: Row) -> Flat? {
    normal = try (@normal + @along * step[1] + @across * step[2]).normalize()
    along = try @across.cross(normal).normalize()
    Flat { offset: @offset + step[0], normal, along, across: normal.cross(along) }
  }
}

// These two return the zone's normal, in the caller's frame.
pub fn narrowest_line(cloud: Cloud) -> V3 {
  narrowest(vec3(0.0, 1.0, 0.0), [1.0, 1.0, 0.0, 0.0, 0.0], cloud)
}

pub fn narrowest_plane(cloud: Cloud) -> V3 {
  narrowest(vec3(0.0, 0.0, 1.0), [1.0, 1.0, 1.0, 0.0, 0.0], cloud)
}

fn narrowest(normal: V3, strides: Row, cloud: Cloud) -> V3 {
  offset = Goal.zone.level(cloud.points.map(point => point.dot(normal)))
  along = vec3(1.0, 0.0, 0.0)
  start = Flat { offset, normal, along, across: normal.cross(along) }
  cloud.direction(minimax.settle(start, :zone, strides, cloud.points).normal)
}
