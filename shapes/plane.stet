import vectors { vec2 }
import ../numeric/cloud { Cloud, V2, V3 }
import ../numeric/flat_search
import ../numeric/minimax { Goal }
import ../numeric/noise { Noise }
import ../promises { kept_by_plane, kept_by_plane_zone }
import ../report/estimate { Direction3, oriented }
import ../report/form { Fit, Shape }
import ../report/options { Options }
import ../report/problem { NoFit }
import ../report/zone { Zone, narrower }

// A deviation is positive on the side that `normal` points to.
pub data Plane {
  point: V3,                // The points' centroid, which the plane passes through.
  offset_uncertainty: F64,  // How far the plane may be off along its normal, at `point`.
  normal: Direction3,

  // The points span `length` in the direction `along`, where they spread most, and `width` across.
  along: V3,
  length: F64,
  width: F64,
}

pub Plane is Shape {
  Point = V3

  fn deviation(self, point: V3) -> F64 { @normal.value.dot(point - @point) }
}

// Returns a point's 2D coordinates in the plane, so that a curve can be fitted to a probed section.
pub fn Plane.flatten(self, point: V3) -> V2 {
  vec2(@along.dot(point - @point), @across().dot(point - @point))
}

// Returns the point of the plane that has these 2D coordinates.
pub fn Plane.lift(self, flat: V2) -> V3 { @point + @along * flat.x + @across() * flat.y }

fn Plane.across(self) -> V3 { @normal.value.cross(@along) }

// The last principal axis is exactly the normal of least squared distances, so it needs no
// refining.
pub fn fit(points: [V3], options: Options) -> Plane {
  claim if succeeds { kept_by_plane(result, points) }

  cloud = Cloud.for_surface(points, :plane)
  if cloud.is_too_narrow_for_a_surface() { fail NoFit.collinear }

  count = F64(cloud.points.size)
  (spread, extents) = (cloud.spread, cloud.extents())
  noise = Noise.of(cloud, count * spread.z.powi(2), options.point_noise)
  tilt_gain = cloud.tilt_gain(spread.x, spread.z).hypot(cloud.tilt_gain(spread.y, spread.z))

  // If the points' width may be just their noise, the plane could turn any way about their line.
  may_be_a_line = noise.hides(spread.y.hypot(spread.z))
  Plane {
    point: cloud.origin,
    offset_uncertainty: noise.uncertainty(cloud.unit / count.sqrt()),
    normal: Direction3 {
      value: oriented(cloud.axes[2]),
      uncertainty: if may_be_a_line { F64.infinity() } else { noise.uncertainty(tilt_gain) },
    },
    along: oriented(cloud.axes[0]),
    length: extents.length,
    width: extents.width,
  }
}

// A plane that has no uncertainties. A deviation is positive on the side that `normal` points to.
pub data BarePlane {
  point: V3,  // The point of the plane that's nearest to the points' centroid.
  normal: V3,
}

pub BarePlane is Shape {
  Point = V3

  fn deviation(self, point: V3) -> F64 { @normal.dot(point - @point) }
}

pub fn zone(points: [V3], take fit: Fit<Plane>) -> Zone<BarePlane, Plane> {
  claim if succeeds { kept_by_plane_zone(result, points) }
  claim if succeeds { identical(result.least_squares, old fit) }

  found = oriented(flat_search.narrowest_plane(Cloud.for_surface(points, :plane)))
  (centroid, start) = (fit.shape.point, fit.shape.normal.value)
  narrower(found, start, fit, points, normal => midway(normal, centroid, points))
}

// The second pass corrects the first one's rounding, which could fail a part that's at its limit.
fn midway(normal: V3, centroid: V3, points: [V3]) -> BarePlane {
  var plane = BarePlane { point: centroid, normal }
  for _ in 0..2 {
    shift = Goal.zone.level(points.map(point => plane.deviation(point)))
    plane.point += normal * shift
  }

  plane
}
