// Any of the shapes that are fitted to 3D points.

import ../numeric/cloud { V3 }
import ../report/form { Shape }
import ../report/options { Options }
import ./cylinder { Cylinder }
import ./plane { Plane }
import ./sphere { Sphere }

// A shape is simpler if it takes fewer numbers to fix it. The simplest comes first.
pub table SurfaceKind | parameters: Int {
  plane               | 3
  sphere              | 4
  cylinder            | 5
}

pub type Surface = plane(Plane) | sphere(Sphere) | cylinder(Cylinder)

pub fn Surface.kind(self) -> SurfaceKind {
  match self {
    :plane(_) => :plane
    :sphere(_) => :sphere
    :cylinder(_) => :cylinder
  }
}

pub Surface is Shape {
  Point = V3

  fn deviation(self, point: V3) -> F64 {
    match self {
      :plane(shape) => shape.deviation(point)
      :sphere(shape) => shape.deviation(point)
      :cylinder(shape) => shape.deviation(point)
    }
  }
}

pub fn fit(points: [V3], kind: SurfaceKind, options: Options) -> Surface {
  claim if succeeds { result.kind() == kind and result.flags_short_arcs(options) }
  claim if succeeds { result.has_coverage_of(points) }

  match kind {
    :plane => :plane(plane.fit(points, options))
    :sphere => :sphere(sphere.fit(points, options))
    :cylinder => :cylinder(cylinder.fit(points, options))
  }
}

pub spec fn Surface.flags_short_arcs(self, options: Options) -> Bool {
  match self {
    :plane(_) => true
    :sphere(shape) => shape.radius.respects(shape.coverage, options.min_arc, options)
    :cylinder(shape) => shape.radius.respects(shape.coverage, options.min_arc, options)
  }
}

pub spec fn Surface.has_coverage_of(self, points: [V3]) -> Bool {
  match self {
    :plane(_) => true
    :sphere(shape) => shape.has_coverage_of(points)
    :cylinder(shape) => shape.has_coverage_of(points)
  }
}
