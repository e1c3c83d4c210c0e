// Follows a cylinder downhill until it's the best fit near its own axis.
//
// The solver can stop short of that: on a saddle, or partway along a narrow, curved valley. Here
// only the axis's direction is searched, by the method of Nelder and Mead, and each direction gets
// its best circle. That keeps to the valley's floor, and needs no slope to get off a saddle.

import ./cloud { V3 }
import ./round { Round }
import ./solver { Solution }

const max_steps = 300

// The sizes of the triangle of directions at the start and at the end, in radians.
const first_size = 1e-4
const last_size = 1e-9

pub fn bottom(start: Round, points: [V3]) -> Solution<Round> {
  var corners = [
    start.along,
    start.along + start.normal * first_size,
    start.along + start.across * first_size,
  ].map(axis => best_along(axis, start, points))
  for _ in 0..max_steps {
    corners.sort_by(corner => corner.cost)
    best = corners[0].model
    if corners.all(corner => (corner.model.along - best.along).length() < last_size) { break }
    improve(edit corners, points)
  }

  lowest = corners.min_by(corner => corner.cost) else panic("a triangle has corners")
  solver.refine(Round { ..lowest.model, kind: :cylinder }, points)
}

// Moves the worst corner through or toward the opposite side, or else shrinks the triangle toward
// the best. The corners come sorted, with the best first.
fn improve(edit corners: [Solution<Round>], points: [V3]) {
  (best, second, worst) = (corners[0], corners[1], corners[2])
  middle = (best.model.along + second.model.along) / 2.0
  away = middle - worst.model.along
  mirrored = best_along(middle + away, best.model, points)
  if mirrored.cost < best.cost {
    farther = best_along(middle + away * 2.0, best.model, points)
    corners[2] = if farther.cost < mirrored.cost { farther } else { mirrored }
  } else if mirrored.cost < second.cost {
    corners[2] = mirrored
  } else {
    corners[2] = best_along(middle - away / 2.0, best.model, points)
    if corners[2].cost < worst.cost { return }

    corners[1] = best_along(middle, best.model, points)
    corners[2] = best_along((best.model.along + worst.model.along) / 2.0, best.model, points)
  }
}

// Returns the best circle as seen along `axis`, starting from a cylinder whose axis is near it.
fn best_along(axis: V3, near: Round, points: [V3]) -> Solution<Round> {
  turned = near.turned_to(axis) else near  // A step that has no direction goes nowhere.
  solver.refine(Round { ..turned, kind: :circle }, points)
}
