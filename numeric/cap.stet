// The smallest cap of the unit sphere that holds some rays, which are unit vectors.

import vectors { vec3 }
import ./cloud { V3 }

// About five rounds are usual.
const max_rounds = 40

// This keeps a searched cap's opening within 0.2° of the smallest.
const gap_tolerance = 0.001

// Returns the middle of the cap. It's exact within a hemisphere, and comes from a search beyond.
pub fn pole(rays: [V3]) -> V3 {
  require not rays.is_empty()

  exact_pole(rays) else searched_pole(rays)
}

// Finds the cap of a few rays, and adds whichever other is farthest outside it, until none is.
// (Elzinga and Hearn, 1972.) Returns none if no hemisphere holds them.
fn exact_pole(rays: [V3]) -> V3? {
  var few: List<V3> = [rays[0]], middle = rays[0]
  for _ in 0..max_rounds {
    far = farthest(middle, rays)
    if (far - middle).length() <= reach(middle, few) + 1e-15 { return middle }

    poles = poles_through(far, few)
    few.push(far)
    middle = try poles.min_by(each => reach(each, few))
    if few.any(ray => ray.dot(middle) <= 0.0) { return none }
  }

  none
}

// Returns the poles of the smallest caps whose rims pass through `ray` and one or two others.
fn poles_through(ray: V3, others: [V3]) -> List<V3> {
  var ways = List<V3>()
  for i, second in others {
    ways.push(ray + second)
    for third in others[..i] {
      normal = (second - ray).cross(third - ray)
      ways.push(if normal.dot(ray) < 0.0 { -normal } else { normal })
    }
  }

  ways.filter_map(way => way.normalize())
}

// A triangle on the sphere. No part of it is farther than `size` from its middle, and the ray
// that's nearest to that is `gap` away. Both are straight distances.
type Patch { corners: [V3; 3], middle: V3, size: F64, gap: F64 }

fn Patch.of(corners: [V3; 3], rays: [V3]) -> Patch {
  middle = toward(corners[0] + corners[1] + corners[2])
  nearest = rays.min_by(ray => (ray - middle).length_squared()) else panic("there are rays")
  Patch { corners, middle, size: reach(middle, corners), gap: (nearest - middle).length() }
}

fn toward(way: V3) -> V3 { way.normalize() else panic("a patch is at most an octant") }

// The pole is opposite the place that's farthest from every ray.
fn searched_pole(rays: [V3]) -> V3 {
  var octants = List<Patch>()
  for x in [-1.0, 1.0] {
    for y in [-1.0, 1.0] {
      for z in [-1.0, 1.0] {
        octants.push(Patch.of([vec3(x, 0.0, 0.0), vec3(0.0, y, 0.0), vec3(0.0, 0.0, z)], rays))
      }
    }
  }

  var emptiest = copy octants[0]
  find_emptiest(edit emptiest, octants, rays)
  -emptiest.middle
}

// Quarters each patch that could hold a wider gap than the widest so far. `rays` has to include
// the nearest ray to every part of the patches.
fn find_emptiest(edit emptiest: Patch, patches: [Patch], rays: [V3]) {
  for patch in patches.sorted_by(patch => -patch.gap) {
    if patch.gap > emptiest.gap { emptiest = patch }
    if patch.gap + patch.size <= emptiest.gap + gap_tolerance { continue }

    range = patch.gap + 2.0 * patch.size
    near = rays.filter(ray => (ray - patch.middle).length_squared() <= range * range)
    [a, b, c] = patch.corners
    (ab, bc, ca) = (toward(a + b), toward(b + c), toward(c + a))
    quarters = [[a, ab, ca], [b, bc, ab], [c, ca, bc], [ab, bc, ca]]

    // allow(may-not-terminate): sizes about halve, and a patch under the tolerance is skipped.
    find_emptiest(edit emptiest, quarters.map(corners => Patch.of(corners, near)), near)
  }
}

// Returns the straight distance to the farthest ray.
fn reach(middle: V3, rays: [V3]) -> F64 { (farthest(middle, rays) - middle).length() }

fn farthest(middle: V3, rays: [V3]) -> V3 {
  rays.max_by(ray => (ray - middle).length_squared()) else panic("there are rays")
}
