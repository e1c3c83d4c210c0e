import math { pi }
import vectors { vec3 }
import ./cloud { V2, V3 }

// Multiples of this are spread evenly around a turn, however many are taken.
pub const golden_angle = pi * (3.0 - F64(5.0).sqrt())

// Returns unit vectors that are spread evenly over the half of the sphere where z is positive.
pub fn hemisphere(count: Size) -> List<V3> {
  List.filled_by(count, i => {
    z = (F64(i) + 0.5) / F64(count)
    ring = (1.0 - z * z).sqrt()
    vec3(ring * (golden_angle * F64(i)).cos(), ring * (golden_angle * F64(i)).sin(), z)
  })
}

// Returns a unit vector at right angles to this one.
pub fn side_of(way: V3) -> V3 { way.unit_perpendicular() else panic("it's a unit vector") }

// The angle counterclockwise from the x axis, from -pi to pi.
pub fn bearing(way: V2) -> F64 { way.y.atan2(way.x) }

// Unlike the arccosine of their dot product, this is accurate for nearly parallel vectors.
pub fn angle_between(a: V3, b: V3) -> F64 { a.cross(b).length().atan2(a.dot(b)) }

// An axis is the same as its opposite, so this is at most a right angle.
pub fn angle_between_axes(a: V3, b: V3) -> F64 { a.cross(b).length().atan2(a.dot(b).abs()) }
