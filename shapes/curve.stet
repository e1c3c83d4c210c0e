// Any of the shapes that are fitted to 2D points.

import ../numeric/cloud { V2 }
import ../promises { kept_by_curve }
import ../report/form { Fit, Shape }
import ../report/kinds { CurveKind }
import ../report/options { Options }
import ../report/zone { Zone }
import ./circle { BareCircle, Circle }
import ./ellipse { Ellipse }
import ./line { BareLine, Line }

pub type Curve = line(Line) | circle(Circle) | ellipse(Ellipse)

pub fn Curve.kind(self) -> CurveKind {
  match self {
    :line(_) => :line
    :circle(_) => :circle
    :ellipse(_) => :ellipse
  }
}

pub Curve is Shape {
  Point = V2

  fn deviation(self, point: V2) -> F64 {
    match self {
      :line(shape) => shape.deviation(point)
      :circle(shape) => shape.deviation(point)
      :ellipse(shape) => shape.deviation(point)
    }
  }
}

pub fn fit(points: [V2], kind: CurveKind, options: Options) -> Curve {
  claim if succeeds {
    result.kind() == kind and kept_by_curve(result, points, options)
  }

  match kind {
    :line => :line(line.fit(points, options))
    :circle => :circle(circle.fit(points, options))
    :ellipse => :ellipse(ellipse.fit(points, options))
  }
}

// What a curve is judged by, when it's chosen by zone. An ellipse has no zone.
pub type CurveZone =
  | line(Zone<BareLine, Line>)
  | circle(Zone<BareCircle, Circle>)
  | least_squares_ellipse(Fit<Ellipse>)

pub fn CurveZone.kind(self) -> CurveKind {
  match self {
    :line(_) => :line
    :circle(_) => :circle
    :least_squares_ellipse(_) => :ellipse
  }
}

pub fn CurveZone.width(self) -> F64? {
  match self {
    :line(zone) => zone.width
    :circle(zone) => zone.width
    :least_squares_ellipse(_) => none
  }
}

// Whether every point is within `tolerance` of the shape, on either side.
pub fn CurveZone.meets(self, tolerance: F64) -> Bool {
  claim result == @is_within(tolerance)

  match self {
    :line(zone) => zone.meets(tolerance)
    :circle(zone) => zone.meets(tolerance)
    :least_squares_ellipse(fit) => fit.meets(tolerance)
  }
}

pub spec fn CurveZone.is_within(self, tolerance: F64) -> Bool {
  match self {
    :line(zone) => every deviation in zone.deviations { deviation.abs() <= tolerance }
    :circle(zone) => every deviation in zone.deviations { deviation.abs() <= tolerance }
    :least_squares_ellipse(fit) => every deviation in fit.deviations {
      deviation.abs() <= tolerance
    }
  }
}
