// Refines a shape until its sum of squared distances from the points is least, by the method of
// Levenberg and Marquardt.

import ./cloud { V3 }

// One number for each way that a shape can move. A shape with fewer ways ignores the rest.
pub type Row = [F64; 5]
pub type ParameterCount = Int where 1 <= it <= 5

// A shape that can be moved by small steps. Steps are relative to where it is now, so no pose is
// special, as some would be with fixed angles for parameters.
pub trait Model: Plain {
  parameter_count(self) -> ParameterCount uses nothing

  // Returns a point's signed distance, and how fast that changes with each part of a step.
  distance(self, point: V3) -> (F64, Row) uses nothing

  // Returns none if the step leads to something that isn't this kind of shape.
  moved(self, step: Row) -> Self? uses nothing

  // How far a step's first part can go below 0 before the shape meets a limit.
  least_first_step(self) -> F64 uses nothing { -F64.infinity() }
}

pub data Solution<M: Model> {
  model: M,
  cost: F64,            // The sum of squared distances.
  has_settled: Bool,    // False if the search ran out of steps before it reached a minimum.
  curvature: [Row; 5],  // The lower triangle of JᵀJ, where J holds every point's slopes.
  descent: Row,
}

const max_steps = 300
const first_damping = 1e-6

// The search ends when a step would take less than this share off the cost.
const least_gain = 1e-14

// Each column is known to about 16 digits, so one that has less than this share of its own is just
// a mix of the others.
const least_pivot = 1e-14

pub fn refine<M: Model>(start: M, points: [V3]) -> Solution<M> {
  var best = evaluate(start, points), damping = first_damping, growth = 4.0
  for _ in 0..max_steps {
    step = best.step(damping)
    if step is some(found) and best.predicted_gain(found) <= least_gain * best.cost {
      return Solution { ..best, has_settled: true }
    }

    if step is some(found) and best.model.moved(found) is some(model) {
      trial = evaluate(model, points)
      if trial.cost < best.cost {
        // Nielsen's rule: the better the gain was predicted, the bolder the next step.
        quality = (best.cost - trial.cost) / best.predicted_gain(found)
        damping = max(damping * max(0.1, 1.0 - (2.0 * quality - 1.0).powi(3)), F64.epsilon())
        (best, growth) = (trial, 4.0)
        continue
      }
    }

    damping *= growth
    growth *= 2.0
  }

  best
}

pub fn evaluate<M: Model>(model: M, points: [V3]) -> Solution<M> {
  var cost = 0.0, curvature = [[0.0; 5]; 5], descent = [0.0; 5]
  for point in points {
    (distance, slopes) = model.distance(point)
    cost += distance * distance
    for i in 0..5 {
      descent[i] -= slopes[i] * distance
      for j in 0..=i { curvature[i][j] += slopes[i] * slopes[j] }
    }
  }

  Solution { model, cost, has_settled: false, curvature, descent }
}

// Returns how far a dimension moves for each unit of the points' error, given its own slopes. It's
// infinite if the points don't determine the shape.
pub fn Solution.gain(self, slopes: Row) -> F64 {
  if not @has_settled { return F64.infinity() }

  factor = @factor(0.0) else return F64.infinity()
  scaled = factor.forward(slopes)
  scaled.sum(x => x * x).sqrt()
}

// Returns the step that the fit would take if each point moved out by `offset`, or none if the
// points don't determine the shape.
pub fn Solution.drift(self, points: [V3], offset: fn(V3) -> F64) -> Row? {
  factor = try @factor(0.0)
  var push = [0.0; 5]
  for point in points {
    (slopes, out) = (@model.distance(point).1, offset(point))
    for i in 0..5 { push[i] -= slopes[i] * out }
  }

  factor.backward(factor.forward(push))
}

// Returns about what the cost would come down to, if the shape were refined. It's never more than
// the cost now, so a search can't lose its best shape by it.
pub fn Solution.promised_cost(self) -> F64 {
  step = @step(first_damping) else return @cost
  gain = @predicted_gain(step)
  if gain > 0.0 { @cost - gain } else { @cost }
}

fn Solution.step(self, damping: F64) -> Row? {
  factor = try @factor(damping)
  var step = factor.backward(factor.forward(@descent))

  // At a limit, this is the best step that stops there, so the search slides along it.
  shortfall = @model.least_first_step() - step[0]
  if shortfall > 0.0 {
    push = factor.backward(factor.forward([1.0, 0.0, 0.0, 0.0, 0.0]))
    for i in 0..5 { step[i] += push[i] * (shortfall / push[0]) }
  }

  step
}

// Returns how much a step would lower the cost if the distances changed in proportion to it.
fn Solution.predicted_gain(self, step: Row) -> F64 {
  var gain = 0.0
  for i in 0..5 {
    gain += step[i] * (2.0 * @descent[i] - @curvature[i][i] * step[i])
    for j in 0..i { gain -= 2.0 * step[i] * @curvature[i][j] * step[j] }
  }

  gain
}

// The Cholesky factor of the first `size` rows and columns of a matrix.
type Factor { lower: [Row; 5], size: ParameterCount }

fn Solution.factor(self, damping: F64) -> Factor? {
  size = @model.parameter_count()
  var lower = [[0.0; 5]; 5]
  for i in 0..size {
    for j in 0..=i {
      var rest = @curvature[i][j]
      for k in 0..j { rest -= lower[i][k] * lower[j][k] }
      if j < i {
        lower[i][j] = rest / lower[j][j]
      } else {
        // The epsilon damps a parameter that has no effect at all, so that the others can move.
        pivot = rest + damping * (@curvature[i][i] + F64.epsilon())
        if not (pivot > least_pivot * @curvature[i][i]) { return none }
        lower[i][i] = pivot.sqrt()
      }
    }
  }

  Factor { lower, size }
}

fn Factor.forward(self, right: Row) -> Row {
  var out = [0.0; 5]
  for i in 0..@size {
    var rest = right[i]
    for k in 0..i { rest -= @lower[i][k] * out[k] }
    out[i] = rest / @lower[i][i]
  }

  out
}

fn Factor.backward(self, right: Row) -> Row {
  var out = [0.0; 5]
  for i in reverse 0..@size {
    var rest = right[i]
    for k in i + 1..@size { rest -= @lower[k][i] * out[k] }
    out[i] = rest / @lower[i][i]
  }

  out
}
