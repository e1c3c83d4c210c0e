// First guesses for a cylinder. Seen along its axis a cylinder is a circle, so this looks from many
// directions, and fits a circle algebraically to each view.

import vectors { vec3 }
import ./cloud { Cloud, V3 }
import ./directions { hemisphere }
import ./round { Round }
import ./search
import ./solver

const even_views = 100
const stretched_views = 100
const rod_views = 50
const max_guesses = 16

// Five places can lie on six cylinders, so this has room for them all.
const max_scouted = 8

// The sine of the angle within which two views would most likely lead to the same cylinder.
const same_view = 0.25

// The true minimum can be so narrow that no view near it looks good, as on a spiral. So every view
// is followed, though only on the landmarks.
pub fn guesses(cloud: Cloud) -> List<Round> {
  landmarks = search.landmarks(cloud)
  var chosen = views(landmarks, cloud)
  if landmarks.size < cloud.points.size {
    chosen = search.scout(chosen, landmarks, cloud)
    chosen.truncate(max_scouted)
    chosen += most_promising(cloud)
  }

  // The flat start keeps the result from being worse than the best plane.
  chosen.push(Round.flat(:cylinder))
  chosen
}

fn views(points: [V3], cloud: Cloud) -> List<Round> {
  axes_to_try(cloud).filter_map(axis => Round.guess(:cylinder, points, axis))
}

// The best views of a fair sample, since the landmarks of rough points are mostly strays.
fn most_promising(cloud: Cloud) -> List<Round> {
  sample = search.sample(cloud.points)
  scored = views(sample, cloud).map(view => solver.evaluate(view, sample))
  var chosen = List<Round>()
  for view in scored.sorted_by(each => each.cost) {
    if chosen.size == max_guesses { break }
    if not chosen.any(other => are_near(other.along, view.model.along, cloud)) {
      chosen.push(view.model)
    }
  }

  chosen
}

// An even spread of views is too coarse for a long rod or a shallow patch, whose axis is very near
// the cloud's long direction or its plane. So a second set is stretched as the cloud is. A few
// points on a rod can lie nearly in a plane that its axis isn't in, so a third is only lengthened.
fn axes_to_try(cloud: Cloud) -> List<V3> {
  principal: List<V3> = [vec3(1.0, 0.0, 0.0), vec3(0.0, 1.0, 0.0), vec3(0.0, 0.0, 1.0)]
  rod = vec3(cloud.spread.x, cloud.spread.y, cloud.spread.y)
  principal
    + hemisphere(even_views)
    + stretched(stretched_views, cloud.spread)
    + stretched(rod_views, rod)
}

fn stretched(count: Size, scale: V3) -> List<V3> {
  hemisphere(count).filter_map(axis => (axis * scale).normalize())
}

// Two views only count as one if they're close both as they are and with the stretch undone.
fn are_near(a: V3, b: V3, cloud: Cloud) -> Bool {
  stretch = cloud.spread.map(spread => max(spread, cloud.grain))
  sine_between(a, b) < same_view and sine_between(a / stretch, b / stretch) < same_view
}

fn sine_between(a: V3, b: V3) -> F64 { a.cross(b).length() / (a.length() * b.length()) }
