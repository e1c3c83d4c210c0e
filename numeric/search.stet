// Refines several first guesses, since the sum of squared distances can have several local minima.

import random
import vectors { vec3 }
import ./cloud { Cloud, V3 }
import ./solver { Model, Solution }

// A larger cloud is explored through a sample, and only the finalists are refined on all of it.
const sample_size = 300
const max_finalists = 4
const finalist_cost_ratio = 1.5

// This is enough points to fix any shape, and few enough to follow hundreds of starts on.
const landmark_count = 12

// The draw is random because a fixed stride could fall in step with the probing pattern.
pub fn sample(points: [V3]) -> List<V3> {
  if points.size <= sample_size { return copy points }

  var rng = random.new(0)
  List.filled_by(sample_size, _ => points[rng.below(points.size)])
}

// Returns a few points that are far apart, once the cloud is scaled to spread equally every way.
// A random sample would miss a point that stands alone, though it may settle the shape.
pub fn landmarks(cloud: Cloud) -> List<V3> {
  if cloud.points.size <= landmark_count { return copy cloud.points }

  scale = cloud.spread.map(spread => 1.0 / max(spread, cloud.grain))
  var gaps = cloud.points.map(point => (point * scale).length_squared()), chosen = List<V3>()
  for _ in 0..landmark_count {
    far = cloud.points[gaps.find_max_by(gap => gap) else panic("there are points")]
    chosen.push(far)
    for i, point in cloud.points {
      gaps[i] = min(gaps[i], ((point - far) * scale).length_squared())
    }
  }

  chosen
}

// Follows every start on just these points, and returns the different shapes that they lead to,
// with the best first.
pub fn scout<M: Model>(starts: [M], points: [V3], cloud: Cloud) -> List<M> {
  ranked(starts.map(start => solver.refine(start, points)), cloud).map(each => each.model)
}

// Returns the different minima that the starts lead to, with the lowest first. Given the lowest
// cost, `worth_keeping` returns how high another can be and still matter. A large cloud's are left
// out if they're above that.
pub fn minima<M: Model>(
  starts: [M],
  cloud: Cloud,
  worth_keeping: fn(F64) -> F64,
) -> List<Solution<M>> {
  explored = rough_minima(starts, cloud)
  if cloud.points.size <= sample_size { return explored }

  leader = explored.first() else return []
  limit = worth_keeping(leader.cost) + cloud.rounding_cost()
  finalists = explored.filter(each => each.promised_cost() <= limit)
  ranked(finalists.map(each => solver.refine(each.model, cloud.points)), cloud)
}

pub fn best<M: Model>(starts: [M], cloud: Cloud) -> Solution<M> {
  minima(starts, cloud, cost => finalist_cost_ratio * cost).first()
    else panic("every shape has a start")
}

// Returns `found`, unless one of the starts leads to a different and lower minimum. A start is only
// followed on a sample at first, so many of them add little to the time for a large cloud.
pub fn improve<M: Model>(found: Solution<M>, starts: [M], cloud: Cloud) -> Solution<M> {
  few = sample(cloud.points)
  known = solver.refine(found.model, few)
  rivals = ranked(starts.map(start => solver.refine(start, few)), cloud).filter(each => {
    each.cost <= finalist_cost_ratio * known.cost and not are_alike(each.model, known.model, cloud)
  })

  var lowest = found
  for rival in rivals.first_items(max_finalists) {
    refined = solver.refine(rival.model, cloud.points)
    if refined.cost < lowest.cost { lowest = refined }
  }

  lowest
}

// Like `minima`, but a large cloud's are only refined on a sample. Their costs are over all the
// points, and typically 2% above the least.
pub fn rough_minima<M: Model>(starts: [M], cloud: Cloud) -> List<Solution<M>> {
  few = sample(cloud.points)
  explored = starts.map(start => {
    refined = solver.refine(start, few)
    if few.size == cloud.points.size { return refined }

    // If the sample missed a few points that matter, it can lead away from a good start.
    before = solver.evaluate(start, cloud.points)
    after = solver.evaluate(refined.model, cloud.points)
    if after.cost < before.cost { after } else { before }
  })

  ranked(explored, cloud)
}

fn ranked<M: Model>(solutions: [Solution<M>], cloud: Cloud) -> List<Solution<M>> {
  var kept = List<Solution<M>>()
  for solution in solutions.sorted_by(each => each.cost) {
    if not kept.any(other => are_alike(other.model, solution.model, cloud)) { kept.push(solution) }
  }

  kept
}

// One shape can have many sets of parameters, so two are compared by their distances from a few
// arbitrary places. What counts as a difference depends on the cloud's width and not its length,
// since two thin wires of quite different radii are both close to one line.
fn are_alike<M: Model>(a: M, b: M, cloud: Cloud) -> Bool {
  slack = 1e-4 * cloud.spread.y
  places = [
    vec3(0.9, 0.3, -0.4),
    vec3(-0.7, 0.8, 0.2),
    vec3(0.1, -0.6, 1.0),
    vec3(-0.5, -0.2, -0.9),
  ]
  places.all(place => a.distance(place).0.abs().is_near(b.distance(place).0.abs(), slack))
}
