// Moves a shape until no small move makes its worst point any better.
//
// Each step is the best one if distances changed in proportion to it, and is kept small enough that
// they about do. (Madsen, 1975.) So the shape slides from where it starts, and doesn't jump.

import random
import ./cloud { V3 }
import ./simplex { Piece }
import ./solver { Model, Row }

// A zone's worst point is the farthest on either side, a plug's the nearest, and a ring's the
// farthest.
pub type Goal = zone | plug | ring

// Returns the distance at which the goal's shape lies, given those of all the points.
pub fn Goal.level(self, distances: [F64]) -> F64 {
  claim if self is :plug {
    (every distance in distances { not (distance - result < 0.0) })
      and is_reached(result, distances)
  }

  claim if self is :ring {
    (every distance in distances { not (distance - result > 0.0) })
      and is_reached(result, distances)
  }

  least = distances.min() else panic("a shape needs points")
  most = distances.max() else panic("a shape needs points")
  match self {
    :zone => (least + most) / 2.0
    :plug => least
    :ring => most
  }
}

spec fn is_reached(level: F64, distances: [F64]) -> Bool {
  any distance in distances { not ((distance - level).abs() > 0.0) }
}

fn Goal.badness(self, distance: F64) -> F64 {
  match self {
    :zone => distance.abs()
    :plug => -distance
    :ring => distance
  }
}

// Steps only look at a few points. Those start as the worst of each of this many runs of the list.
const runs = 32

// How far the shape may move before all the points are looked at again, in strides.
const first_leash = 1e-3
const max_leash = 0.125

// No trial has come near these. They only stop a search that rounding keeps alive.
const max_rounds = 1000
const max_steps = 200

// A nudge is in strides. A larger one could lift a plug over the lip of a gap that just holds it.
const nudge_size = 1e-6
const nudge_pairs = 4

// `strides` has, for each part of a step, about how large it can be before distances bend much.
// It's 0 for a part that isn't used. It stops early if the worst point's badness falls below
// `floor`.
pub fn settle<M: Model>(start: M, goal: Goal, strides: Row, points: [V3], floor: F64 = 0.0) -> M {
  farthest = points.map(point => point.length()).max() else panic("a shape needs points")
  var search = Search { goal, strides, rounding: 4.0 * F64.epsilon() * farthest, few: [] }
  search.few = search.worst_of_runs(start, points)
  var best = start, leash = first_leash
  for _ in 0..max_rounds {
    trial = search.improved(best, leash) else break
    promised = search.worst(trial)
    missed = search.worst_of_runs(trial, points)
      .filter(point => goal.badness(trial.distance(point).0) > promised)
    if missed.is_empty() { leash = min(2.0 * leash, max_leash) }
    search.few += missed
    if search.worst(trial) < search.worst(best) { best = trial }
    if search.worst(best) < floor { break }
  }

  best
}

// `few` always holds the worst point of the best shape so far. So if no small move is better for
// those, none is for all the points.
type Search { goal: Goal, strides: Row, rounding: F64, few: List<V3> }

fn Search.worst_of_runs<M: Model>(self, model: M, points: [V3]) -> List<V3> {
  points.chunks(points.size.ceil_div(runs)).map(run => {
    run.max_by(point => @goal.badness(model.distance(point).0)) else panic("a run isn't empty")
  })
}

fn Search.worst<M: Model>(self, model: M) -> F64 {
  var worst = -F64.infinity()
  for point in @few { worst = max(worst, @goal.badness(model.distance(point).0)) }
  worst
}

// Returns a nearby shape that's better by more than rounding, if there is one.
fn Search.improved<M: Model>(self, model: M, leash: F64) -> M? {
  to_beat = @worst(model) - @rounding
  lower = @descend(model, leash)
  if @worst(lower) < to_beat { return lower }

  // Symmetric points can balance a shape where it has no slope to follow, but would fall if pushed.
  var rng = random.new(0)
  for _ in 0..nudge_pairs {
    way = @strides.map(stride => stride * rng.normal())
    for size in [nudge_size, -nudge_size] {
      var nudge = [0.0; 5]
      for i in 0..5 { nudge[i] = size * way[i] }
      fallen = @descend(model.moved(nudge) else continue, leash)
      if @worst(fallen) < to_beat { return fallen }
    }
  }

  none
}

// Takes steps until none helps, or they add up to `leash`.
fn Search.descend<M: Model>(self, start: M, leash: F64) -> M {
  var best = start, size = leash, traveled = 0.0
  for _ in 0..max_steps {
    var bounds = [0.0; 5]
    for i in 0..5 { bounds[i] = size * @strides[i] }
    (pieces, now) = (@pieces(best), @worst(best))
    step = simplex.best_step(pieces, bounds)
    promised = now - simplex.highest(pieces, step)
    if promised <= @rounding { break }

    var trial = best.moved(step) else best
    if now - @worst(trial) < 0.75 * promised {
      second = best.moved(simplex.best_step(@corrected(pieces, step, trial), bounds)) else best
      if @worst(second) < @worst(trial) { trial = second }
    }

    gain = now - @worst(trial)
    if gain < 0.1 * promised {
      size = @length(step) / 4.0
      continue
    }

    best = trial
    traveled += @length(step)
    if traveled >= leash { break }
    if gain >= 0.75 * promised { size = min(2.0 * size, leash) }
  }

  best
}

// Returns how bad each point is, and how that changes with a step. A zone has two sides.
fn Search.pieces<M: Model>(self, model: M) -> List<Piece> {
  var pieces = List<Piece>()
  for point in @few {
    (distance, slopes) = model.distance(point)
    outward = Piece { value: distance, slopes }
    if @goal is not :plug { pieces.push(outward) }
    if @goal is not :ring { pieces.push(outward.negated()) }
  }

  pieces
}

// Shifts the pieces to be right at the end of a step that led to `reached`. A step that's found
// from those follows a curved valley, where a straight one would climb its side. (Fletcher, 1982.)
fn Search.corrected<M: Model>(self, pieces: [Piece], step: Row, reached: M) -> List<Piece> {
  var shifted = copy pieces
  for i, actual in @pieces(reached) { shifted[i].value += actual.value - pieces[i].at(step) }
  shifted
}

// The largest part of a step, in strides.
fn Search.length(self, step: Row) -> F64 {
  var length = 0.0
  for i, stride in @strides {
    if stride > 0.0 { length = max(length, step[i].abs() / stride) }
  }

  length
}
