// Any of the shapes that are fitted to 2D points.

import ../numeric/cloud { V2 }
import ../report/form { Shape }
import ../report/options { Options }
import ./circle { Circle }
import ./ellipse { Ellipse }
import ./line { Line }

// A shape is simpler if it takes fewer numbers to fix it. The simplest comes first.
pub table CurveKind | parameters: Int {
  line              | 2
  circle            | 3
  ellipse           | 5
}

pub type Curve = line(Line) | circle(Circle) | ellipse(Ellipse)

pub fn Curve.kind(self) -> CurveKind {
  match self {
    :line(_) => :line
    :circle(_) => :circle
    :ellipse(_) => :ellipse
  }
}

pub Curve is Shape {
  Point = V2

  fn deviation(self, point: V2) -> F64 {
    match self {
      :line(shape) => shape.deviation(point)
      :circle(shape) => shape.deviation(point)
      :ellipse(shape) => shape.deviation(point)
    }
  }
}

pub fn fit(points: [V2], kind: CurveKind, options: Options) -> Curve {
  claim if succeeds { result.kind() == kind and result.flags_short_arcs(options) }
  claim if succeeds { result.has_coverage_of(points) }

  match kind {
    :line => :line(line.fit(points, options))
    :circle => :circle(circle.fit(points, options))
    :ellipse => :ellipse(ellipse.fit(points, options))
  }
}

pub spec fn Curve.flags_short_arcs(self, options: Options) -> Bool {
  match self {
    :line(_) => true
    :circle(shape) => shape.radius.respects(shape.coverage, options.min_arc, options)
    :ellipse(shape) => shape.semi_major.respects(shape.coverage, options.min_ellipse_arc, options)
      and shape.semi_minor.respects(shape.coverage, options.min_ellipse_arc, options)
  }
}

pub spec fn Curve.has_coverage_of(self, points: [V2]) -> Bool {
  match self {
    :line(_) => true
    :circle(shape) => shape.has_coverage_of(points)
    :ellipse(shape) => shape.has_coverage_of(points)
  }
}
