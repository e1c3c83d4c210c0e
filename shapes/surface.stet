// Any of the shapes that are fitted to 3D points.

import ../numeric/cloud { V3, are_more_than_a_line }
import ../report/form { Shape }
import ../report/kinds { SurfaceKind }
import ../report/options { Options }
import ../report/zone { Zone }
import ./cylinder { BareCylinder, Cylinder }
import ./plane { BarePlane, Plane }
import ./sphere { BareSphere, Sphere }

pub type Surface = plane(Plane) | sphere(Sphere) | cylinder(Cylinder)

pub fn Surface.kind(self) -> SurfaceKind {
  match self {
    :plane(_) => :plane
    :sphere(_) => :sphere
    :cylinder(_) => :cylinder
  }
}

pub Surface is Shape {
  Point = V3

  fn deviation(self, point: V3) -> F64 {
    match self {
      :plane(shape) => shape.deviation(point)
      :sphere(shape) => shape.deviation(point)
      :cylinder(shape) => shape.deviation(point)
    }
  }
}

pub fn fit(points: [V3], kind: SurfaceKind, options: Options) -> Surface {
  claim if succeeds { result.kind() == kind and result.flags_short_arcs(options) }
  claim if succeeds {
    result.has_coverage_of(points) and result.flags_flat(points, options)
  }

  claim if succeeds { are_more_than_a_line(points, kind) }

  match kind {
    :plane => :plane(plane.fit(points, options))
    :sphere => :sphere(sphere.fit(points, options))
    :cylinder => :cylinder(cylinder.fit(points, options))
  }
}

pub spec fn Surface.flags_short_arcs(self, options: Options) -> Bool {
  match self {
    :plane(_) => true
    :sphere(shape) => shape.radius.respects(shape.coverage, options.min_arc, options)
    :cylinder(shape) => shape.radius.respects(shape.coverage, options.min_arc, options)
  }
}

pub spec fn Surface.flags_flat(self, points: [V3], options: Options) -> Bool {
  match self {
    :plane(_) => true
    :sphere(shape) => shape.flags_flat(points, options)
    :cylinder(shape) => shape.flags_flat(points, options)
  }
}

pub spec fn Surface.has_coverage_of(self, points: [V3]) -> Bool {
  match self {
    :plane(_) => true
    :sphere(shape) => shape.has_coverage_of(points)
    :cylinder(shape) => shape.has_coverage_of(points)
  }
}

// What a surface is judged by, when it's chosen by zone.
pub type SurfaceZone =
  | plane(Zone<BarePlane, Plane>)
  | sphere(Zone<BareSphere, Sphere>)
  | cylinder(Zone<BareCylinder, Cylinder>)

pub fn SurfaceZone.kind(self) -> SurfaceKind {
  match self {
    :plane(_) => :plane
    :sphere(_) => :sphere
    :cylinder(_) => :cylinder
  }
}

pub fn SurfaceZone.width(self) -> F64 {
  match self {
    :plane(zone) => zone.width
    :sphere(zone) => zone.width
    :cylinder(zone) => zone.width
  }
}

// Whether every point is within `tolerance` of the shape, on either side.
pub fn SurfaceZone.meets(self, tolerance: F64) -> Bool {
  claim result == @is_within(tolerance)

  match self {
    :plane(zone) => zone.meets(tolerance)
    :sphere(zone) => zone.meets(tolerance)
    :cylinder(zone) => zone.meets(tolerance)
  }
}

pub spec fn SurfaceZone.is_within(self, tolerance: F64) -> Bool {
  match self {
    :plane(zone) => every deviation in zone.deviations { deviation.abs() <= tolerance }
    :sphere(zone) => every deviation in zone.deviations { deviation.abs() <= tolerance }
    :cylinder(zone) => every deviation in zone.deviations { deviation.abs() <= tolerance }
  }
}

// It reports on these points, and its radius is flagged as it should be.
pub spec fn SurfaceZone.is_sound(self, points: [V3], options: Options) -> Bool {
  are_more_than_a_line(points, @kind()) and match self {
    :plane(zone) => zone.holds(points) and plane.is_narrow(zone)
    :sphere(zone) => zone.holds(points)
      and sphere.is_narrow(zone)
      and zone.least_squares.shape.flags_flat(points, options)
      and zone.shape.is_flagged_right(points, zone.least_squares.shape, options)
    :cylinder(zone) => zone.holds(points)
      and cylinder.is_narrow(zone)
      and zone.least_squares.shape.flags_flat(points, options)
      and zone.shape.is_flagged_right(points, zone.least_squares.shape, options)
  }
}
