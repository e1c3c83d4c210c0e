import vectors { vec3 }
import ../numeric/cloud { Cloud, V2 }
import ../numeric/noise { Noise }
import ../report/estimate { Direction2, oriented }
import ../report/form { Shape }
import ../report/options { Options }

// A deviation is positive to the left of `direction`.
pub data Line {
  point: V2,                // The points' centroid, which the line passes through.
  offset_uncertainty: F64,  // How far the line may be off sideways, at `point`.
  direction: Direction2,
  length: F64,  // How much of the line the points span.
}

pub Line is Shape {
  Point = V2

  fn deviation(self, point: V2) -> F64 { @direction.value.cross(point - @point) }
}

// The first principal axis is exactly the line of least squared distances, so it needs no refining.
pub fn fit(points: [V2], options: Options) -> Line {
  cloud = Cloud.of_2d(points, 2)
  count = F64(cloud.points.size)
  noise = Noise.of(cloud, count * cloud.spread.y.powi(2), 2, options.point_noise)
  Line {
    point: cloud.origin.xy(),
    offset_uncertainty: noise.uncertainty(cloud.unit / count.sqrt()),
    direction: Direction2 {
      value: oriented(cloud.axes[0]).xy(),
      uncertainty: noise.uncertainty(cloud.tilt_gain(cloud.spread.x, cloud.spread.y)),
    },
    length: cloud.extent(vec3(1.0, 0.0, 0.0)),
  }
}
