import vectors { vec3 }
import ../numeric/cloud { Cloud, V2 }
import ../numeric/flat_search
import ../numeric/minimax { Goal }
import ../numeric/noise { Noise }
import ../promises { kept_by_line_zone }
import ../report/estimate { Direction2, oriented }
import ../report/form { Fit, Shape }
import ../report/options { Options }
import ../report/zone { Zone, narrower }

// A deviation is positive to the left of `direction`.
pub data Line {
  point: V2,                // The points' centroid, which the line passes through.
  offset_uncertainty: F64,  // How far the line may be off sideways, at `point`.
  direction: Direction2,
  length: F64,  // How much of the line the points span.
}

pub Line is Shape {
  Point = V2

  fn deviation(self, point: V2) -> F64 { @direction.value.cross(point - @point) }
}

// The first principal axis is exactly the line of least squared distances, so it needs no refining.
pub fn fit(points: [V2], options: Options) -> Line {
  cloud = Cloud.for_curve(points, :line)
  count = F64(cloud.points.size)
  noise = Noise.of(cloud, count * cloud.spread.y.powi(2), options.point_noise)
  Line {
    point: cloud.origin.xy(),
    offset_uncertainty: noise.uncertainty(cloud.unit / count.sqrt()),
    direction: Direction2 {
      value: oriented(cloud.axes[0]).xy(),
      uncertainty: noise.uncertainty(cloud.tilt_gain(cloud.spread.x, cloud.spread.y)),
    },
    length: cloud.extents().length,
  }
}

// A line that has no uncertainties. A deviation is positive to the left of `direction`.
pub data BareLine {
  point: V2,  // The point of the line that's nearest to the points' centroid.
  direction: V2,
}

pub BareLine is Shape {
  Point = V2

  fn deviation(self, point: V2) -> F64 { @direction.cross(point - @point) }
}

pub fn zone(points: [V2], take fit: Fit<Line>) -> Zone<BareLine, Line> {
  claim if succeeds { kept_by_line_zone(result, points) }
  claim if succeeds { identical(result.least_squares, old fit) }

  normal = flat_search.narrowest_line(Cloud.for_curve(points, :line))
  found = oriented(vec3(normal.y, -normal.x, 0.0)).xy()
  (centroid, start) = (fit.shape.point, fit.shape.direction.value)
  narrower(found, start, fit, points, direction => midway(direction, centroid, points))
}

// The second pass corrects the first one's rounding, which could fail a part that's at its limit.
fn midway(direction: V2, centroid: V2, points: [V2]) -> BareLine {
  var line = BareLine { point: centroid, direction }
  for _ in 0..2 {
    shift = Goal.zone.level(points.map(point => line.deviation(point)))
    line.point += direction.perpendicular() * shift
  }

  line
}
