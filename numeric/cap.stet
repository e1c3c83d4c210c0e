// The smallest cap of the unit sphere that holds some rays, which are unit vectors.

import vectors { Vec3 }
import ./cloud { V3 }
import ./directions { angle_between, hemisphere }

// About five rounds are usual.
const max_rounds = 40

// Returns the middle of the cap. If that's more than a hemisphere it comes from a search, so the
// cap may be a little wider than the smallest one.
pub fn pole(rays: [V3]) -> V3 {
  require not rays.is_empty()

  exact_pole(rays) else searched_pole(rays)
}

// Finds the cap of a few rays, and adds whichever other is farthest outside it, until none is.
// (Elzinga and Hearn, 1972.) Returns none if no hemisphere holds them.
fn exact_pole(rays: [V3]) -> V3? {
  var few: List<V3> = [rays[0]], middle = rays[0]
  for _ in 0..max_rounds {
    far = farthest(middle, rays)
    if (far - middle).length() <= reach(middle, few) + 1e-15 { return middle }

    poles = poles_through(far, few)
    few.push(far)
    middle = try poles.min_by(each => reach(each, few))
    if few.any(ray => ray.dot(middle) <= 0.0) { return none }
  }

  none
}

// Returns the poles of the smallest caps whose rims pass through `ray` and one or two others.
fn poles_through(ray: V3, others: [V3]) -> List<V3> {
  var ways = List<V3>()
  for i, second in others {
    ways.push(ray + second)
    for third in others[..i] {
      normal = (second - ray).cross(third - ray)
      ways.push(if normal.dot(ray) < 0.0 { -normal } else { normal })
    }
  }

  ways.filter_map(way => way.normalize())
}

// The pole walks toward whichever ray is farthest from it, by ever smaller steps.
fn searched_pole(rays: [V3]) -> V3 {
  var total = Vec3<F64>.zero()
  for ray in rays { total += ray }
  var poles = hemisphere(16).flat_map(each => [each, -each].list())
  if total.normalize() is some(mean) { poles.push(mean) }

  var best = poles.min_by(each => reach(each, rays)) else panic("there are poles")
  var walker = best, half_angle = F64.infinity(), share = 0.2
  for _ in 0..60 {
    far = farthest(walker, rays)
    angle = angle_between(walker, far)
    if angle < half_angle { (best, half_angle) = (walker, angle) }
    toward = (far - walker * far.dot(walker)).normalize_or_zero()
    walker = (walker + toward * (share * min(half_angle, 1.0))).normalize()
      else panic("the step is sideways")
    share *= 0.92
  }

  best
}

// Returns the straight distance to the farthest ray.
fn reach(middle: V3, rays: [V3]) -> F64 { (farthest(middle, rays) - middle).length() }

fn farthest(middle: V3, rays: [V3]) -> V3 {
  rays.max_by(ray => (ray - middle).length_squared()) else panic("there are rays")
}
