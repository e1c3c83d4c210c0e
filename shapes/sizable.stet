// Which radius a diameter comes from, for each thing that a caller can be given.

import ../report/bare_radius { BareRadius }
import ../report/form { Fit, Shape }
import ../report/gauge { Gauge }
import ../report/radius { Radius }
import ../report/zone { Zone }
import ./circle { BareCircle, Circle }
import ./curve { Curve, CurveZone }
import ./cylinder { BareCylinder, Cylinder }
import ./sphere { BareSphere, Sphere }
import ./surface { Surface, SurfaceZone }

// Something that is, or may turn out to be, a circle, a sphere or a cylinder.
pub trait Sizable {
  // Returns the radius with its flag, or none for a line, a plane or an ellipse.
  bare_radius(self) -> BareRadius? uses nothing
}

pub Circle is Sizable {
  fn bare_radius(self) -> BareRadius? { without_uncertainty(@radius) }
}

pub Sphere is Sizable {
  fn bare_radius(self) -> BareRadius? { without_uncertainty(@radius) }
}

pub Cylinder is Sizable {
  fn bare_radius(self) -> BareRadius? { without_uncertainty(@radius) }
}

pub BareCircle is Sizable {
  fn bare_radius(self) -> BareRadius? { @radius }
}

pub BareSphere is Sizable {
  fn bare_radius(self) -> BareRadius? { @radius }
}

pub BareCylinder is Sizable {
  fn bare_radius(self) -> BareRadius? { @radius }
}

pub Fit<S: Shape + Sizable> is Sizable {
  fn bare_radius(self) -> BareRadius? { @shape.bare_radius() }
}

pub Zone<S: Shape + Sizable, Fitted: Shape> is Sizable {
  fn bare_radius(self) -> BareRadius? { @shape.bare_radius() }
}

pub Gauge<S: Shape + Sizable, Fitted: Shape> is Sizable {
  fn bare_radius(self) -> BareRadius? { @shape.bare_radius() }
}

pub Curve is Sizable {
  fn bare_radius(self) -> BareRadius? {
    match self {
      :circle(shape) => shape.bare_radius()
      :line(_) | :ellipse(_) => none
    }
  }
}

pub Surface is Sizable {
  fn bare_radius(self) -> BareRadius? {
    match self {
      :sphere(shape) => shape.bare_radius()
      :cylinder(shape) => shape.bare_radius()
      :plane(_) => none
    }
  }
}

pub CurveZone is Sizable {
  fn bare_radius(self) -> BareRadius? {
    match self {
      :circle(zone) => zone.bare_radius()
      :line(_) | :least_squares_ellipse(_) => none
    }
  }
}

pub SurfaceZone is Sizable {
  fn bare_radius(self) -> BareRadius? {
    match self {
      :sphere(zone) => zone.bare_radius()
      :cylinder(zone) => zone.bare_radius()
      :plane(_) => none
    }
  }
}

fn without_uncertainty(radius: Radius) -> BareRadius {
  claim identical(result.even_if_flagged(), radius.even_if_flagged().value)
  claim (result is :pinned(_)) == (radius is :pinned(_))
    and (result is :arc_too_short(_)) == (radius is :arc_too_short(_))

  match radius {
    :pinned(estimate) => :pinned(estimate.value)
    :arc_too_short(estimate) => :arc_too_short(estimate.value)
    :too_uncertain(estimate) => :too_uncertain(estimate.value)
  }
}
