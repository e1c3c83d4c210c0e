// Plain ways to work out what the package does about a list of points. They have to share nothing
// with it, or one slip would change both.

import vectors { Vec3, vec2 }
import ./point_makers { V2, V3, heading }

// What a call that rests on the extreme points looks for.
pub type Goal = zone | plug | ring

// Keeps the first of each set of equal points.
pub fn each_once<Point: Equal + Copy>(points: [Point]) -> List<Point> {
  var different = List<Point>()
  for point in points { different.push_unique(point) }
  different
}

pub fn centroid(points: [V3]) -> V3 {
  var total = Vec3<F64>.zero()
  for point in points { total += point }
  total / F64(points.size)
}

// The distance from the least value to the greatest.
pub fn range_of(values: [F64]) -> F64 {
  (values.max() else panic("there are values")) - (values.min() else panic("there are values"))
}

// The direction in which the points spread most, by the textbook formula.
pub fn longest_way(points: [V2]) -> V2 {
  mean = centroid(points.map(point => Vec3.of(point, 0.0))).xy()
  offsets = points.map(point => point - mean)
  heading(offsets.sum(p => 2.0 * p.x * p.y).atan2(offsets.sum(p => p.x * p.x - p.y * p.y)) / 2.0)
}

// Whether the points' width is under a thousandth of their length. The search for the length's
// direction only settles on slender points, which are the ones that matter.
pub fn is_one_line(points: [V3]) -> Bool {
  mean = centroid(points)
  var along = points[0] - points[points.size - 1]
  for _ in 0..5 {
    var pull = Vec3<F64>.zero()
    for point in points { pull += (point - mean) * along.dot(point - mean) }
    along = pull.normalize_or_zero()
  }

  x = along.unit_perpendicular() else panic("the points spread")
  section = points.map(point => vec2(x.dot(point), along.cross(x).dot(point)))
  across = longest_way(section)
  range_of(section.map(flat => across.dot(flat)))
    < range_of(points.map(point => along.dot(point))) / 1000.0
}
