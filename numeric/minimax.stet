// Moves a shape until no small move makes its worst point any better.
//
// Each step is the best one if distances changed in proportion to it, and is kept small enough that
// they about do. (Madsen, 1975.) So the shape slides from where it starts, and doesn't jump.

import random
import ./cloud { V3 }
import ./simplex { Piece, scaled }
import ./solver { Model, Row }

// A zone's worst point is the farthest on either side, a plug's the nearest, and a ring's the
// farthest.
pub type Goal = zone | plug | ring

// Returns the distance at which the goal's shape lies, given those of all the points.
pub fn Goal.level(self, distances: [F64]) -> F64 {
  claim if self is :plug {
    (every distance in distances { not (distance - result < 0.0) })
      and is_reached(result, distances)
  }

  claim if self is :ring {
    (every distance in distances { not (distance - result > 0.0) })
      and is_reached(result, distances)
  }

  least = distances.min() else panic("a shape needs points")
  most = distances.max() else panic("a shape needs points")
  match self {
    :zone => (least + most) / 2.0
    :plug => least
    :ring => most
  }
}

spec fn is_reached(level: F64, distances: [F64]) -> Bool {
  any distance in distances { not ((distance - level).abs() > 0.0) }
}

fn Goal.badness(self, distance: F64) -> F64 {
  match self {
    :zone => distance.abs()
    :plug => -distance
    :ring => distance
  }
}

// Steps only look at a few points. Those start as the worst of each of this many runs of the list.
const runs = 32

// How far the shape may move before all the points are looked at again, in strides.
const first_leash = 1e-3
const max_leash = 0.125

// A few dozen is usual. Only a valley that's level to within about 1e-8 has taken them all.
const max_rounds = 1000

// Steps that haven't arrived after this many are zigzagging down a narrow valley.
const max_steps = 20
const max_leaps = 40

// A nudge is in strides. A larger one could lift a plug over the lip of a gap that just holds it.
const nudge_size = 1e-6
const nudge_pairs = 4

// `strides` has, for each part of a step, about how large it can be before distances bend much.
// It's 0 for a part that isn't used. It stops early if the worst point's badness falls below
// `floor`.
pub fn settle<M: Model>(start: M, goal: Goal, strides: Row, points: [V3], floor: F64 = 0.0) -> M {
  farthest = points.map(point => point.length()).max() else panic("a shape needs points")
  rounding = 4.0 * F64.epsilon() * farthest
  var search = Search { goal, strides, rounding, few: [], leash: first_leash }, best = start
  search.few = search.worst_of_runs(start, points)
  for _ in 0..max_rounds {
    trial = search.improved(best) else break
    promised = search.worst(trial)
    missed = search.worst_of_runs(trial, points)
      .filter(point => goal.badness(trial.distance(point).0) > promised)
    if missed.is_empty() { search.leash = min(2.0 * search.leash, max_leash) }
    search.few += missed
    if search.worst(trial) < search.worst(best) { best = trial }
    if search.worst(best) < floor { break }
  }

  best
}

// `few` always holds the worst point of the best shape so far. So if no small move is better for
// those, none is for all the points.
type Search { goal: Goal, strides: Row, rounding: F64, few: List<V3>, leash: F64 }

fn Search.worst_of_runs<M: Model>(self, model: M, points: [V3]) -> List<V3> {
  points.chunks(points.size.ceil_div(runs)).map(run => {
    run.max_by(point => @goal.badness(model.distance(point).0)) else panic("a run isn't empty")
  })
}

fn Search.worst<M: Model>(self, model: M) -> F64 {
  var worst = -F64.infinity()
  for point in @few { worst = max(worst, @goal.badness(model.distance(point).0)) }
  worst
}

// Returns a nearby shape that's better by more than rounding, if there is one.
fn Search.improved<M: Model>(self, model: M) -> M? {
  to_beat = @worst(model) - @rounding
  lower = @slide(model, to_beat)
  if @worst(lower) < to_beat { return lower }

  // Symmetric points can balance a shape where it has no slope to follow, but would fall if pushed.
  var rng = random.new(0)
  for _ in 0..nudge_pairs {
    var way = [0.0; 5]
    for i in 0..5 { way[i] = @strides[i] * rng.normal() }
    for size in [nudge_size, -nudge_size] {
      fallen = @slide(model.moved(scaled(way, size)) else continue, to_beat)
      if @worst(fallen) < to_beat { return fallen }
    }
  }

  none
}

// Steps that are still going, with their size now and their sum so far.
data Zigzag { size: F64, way: Row }

// Descends, and leaps ever farther along a valley that's slow to descend. (Hooke and Jeeves, 1961.)
fn Search.slide<M: Model>(self, start: M, to_beat: F64) -> M {
  var (best, going) = @descend(start, @leash, to_beat), leap = [0.0; 5]
  for _ in 0..max_leaps {
    size = going?.size else break
    (landed, onward) = @descend(best.moved(leap) else break, size, to_beat)
    if not (@worst(landed) < @worst(best)) {
      leap = scaled(leap, 0.25)
      continue
    }

    (best, going) = (landed, onward)
    way = onward?.way else break
    for i in 0..5 { leap[i] = 2.0 * (leap[i] + way[i]) }
    if @length(leap) > @leash { break }
  }

  best
}

// Takes steps until none helps, or they've used up the leash and have something to show for it. If
// it runs out of steps first, it returns their zigzag too.
fn Search.descend<M: Model>(self, start: M, first_size: F64, to_beat: F64) -> (M, Zigzag?) {
  var best = start, size = first_size, traveled = 0.0, way = [0.0; 5]
  for _ in 0..max_steps {
    bounds = scaled(@strides, size)
    (pieces, now) = (@pieces(best), @worst(best))
    var step = simplex.best_step(pieces, bounds)
    promised = now - simplex.highest(pieces, step)
    if promised <= @rounding { return (best, none) }

    var trial = best.moved(step) else best
    if now - @worst(trial) < 0.75 * promised {
      bent = simplex.best_step(@corrected(pieces, step, trial), bounds)
      if best.moved(bent) is some(other) and @worst(other) < @worst(trial) {
        (step, trial) = (copy bent, other)
      }
    }

    gain = now - @worst(trial)
    if gain < 0.1 * promised {
      size = @length(step) / 4.0
      continue
    }

    best = trial
    for i in 0..5 { way[i] += step[i] }
    traveled += @length(step)
    if traveled >= @leash and @worst(best) < to_beat { return (best, none) }
    if gain >= 0.75 * promised { size = min(2.0 * size, @leash) }
  }

  (best, Zigzag { size, way })
}

// Returns how bad each point is, and how that changes with a step. A zone has two sides.
fn Search.pieces<M: Model>(self, model: M) -> List<Piece> {
  var pieces = List<Piece>()
  for point in @few {
    (distance, slopes) = model.distance(point)
    outward = Piece { value: distance, slopes }
    if @goal is not :plug { pieces.push(outward) }
    if @goal is not :ring { pieces.push(outward.negated()) }
  }

  pieces
}

// Shifts the pieces to be right at the end of a step that led to `reached`. A step that's found
// from those follows a curved valley, where a straight one would climb its side. (Fletcher, 1982.)
fn Search.corrected<M: Model>(self, pieces: [Piece], step: Row, reached: M) -> List<Piece> {
  var shifted = copy pieces
  for i, actual in @pieces(reached) { shifted[i].value += actual.value - pieces[i].at(step) }
  shifted
}

// The largest part of a step, in strides.
fn Search.length(self, step: Row) -> F64 {
  var length = 0.0
  for i, stride in @strides {
    if stride > 0.0 { length = max(length, step[i].abs() / stride) }
  }

  length
}
