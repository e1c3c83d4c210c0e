// Any of the shapes that are fitted to 3D points.

import ../numeric/cloud { V3 }
import ../promises { kept_by_surface }
import ../report/form { Shape }
import ../report/kinds { SurfaceKind }
import ../report/options { Options }
import ../report/zone { Zone }
import ./cylinder { BareCylinder, Cylinder }
import ./plane { BarePlane, Plane }
import ./sphere { BareSphere, Sphere }

pub type Surface = plane(Plane) | sphere(Sphere) | cylinder(Cylinder)

pub fn Surface.kind(self) -> SurfaceKind {
  match self {
    :plane(_) => :plane
    :sphere(_) => :sphere
    :cylinder(_) => :cylinder
  }
}

pub Surface is Shape {
  Point = V3

  fn deviation(self, point: V3) -> F64 {
    match self {
      :plane(shape) => shape.deviation(point)
      :sphere(shape) => shape.deviation(point)
      :cylinder(shape) => shape.deviation(point)
    }
  }
}

pub fn fit(points: [V3], kind: SurfaceKind, options: Options) -> Surface {
  claim if succeeds {
    result.kind() == kind and kept_by_surface(result, points, options)
  }

  match kind {
    :plane => :plane(plane.fit(points, options))
    :sphere => :sphere(sphere.fit(points, options))
    :cylinder => :cylinder(cylinder.fit(points, options))
  }
}

// What a surface is judged by, when it's chosen by zone.
pub type SurfaceZone =
  | plane(Zone<BarePlane, Plane>)
  | sphere(Zone<BareSphere, Sphere>)
  | cylinder(Zone<BareCylinder, Cylinder>)

pub fn SurfaceZone.kind(self) -> SurfaceKind {
  match self {
    :plane(_) => :plane
    :sphere(_) => :sphere
    :cylinder(_) => :cylinder
  }
}

pub fn SurfaceZone.width(self) -> F64 {
  match self {
    :plane(zone) => zone.width
    :sphere(zone) => zone.width
    :cylinder(zone) => zone.width
  }
}

// Whether every point is within `tolerance` of the shape, on either side.
pub fn SurfaceZone.meets(self, tolerance: F64) -> Bool {
  claim result == @is_within(tolerance)

  match self {
    :plane(zone) => zone.meets(tolerance)
    :sphere(zone) => zone.meets(tolerance)
    :cylinder(zone) => zone.meets(tolerance)
  }
}

pub spec fn SurfaceZone.is_within(self, tolerance: F64) -> Bool {
  match self {
    :plane(zone) => every deviation in zone.deviations { deviation.abs() <= tolerance }
    :sphere(zone) => every deviation in zone.deviations { deviation.abs() <= tolerance }
    :cylinder(zone) => every deviation in zone.deviations { deviation.abs() <= tolerance }
  }
}
