// Finds the step that makes the highest of many linear functions least, by the dual simplex method.

import ./solver { Row }

// A function of a step.
pub data Piece { value: F64, slopes: Row }

pub fn Piece.at(self, step: Row) -> F64 { @above(0.0, step) }

// Taking `base` off first keeps a tiny step from being lost in the rounding of a large value.
fn Piece.above(self, base: F64, step: Row) -> F64 {
  var height = @value - base
  for i in 0..5 { height += @slopes[i] * step[i] }
  height
}

pub fn Piece.negated(self) -> Piece { Piece { value: -@value, slopes: scaled(@slopes, -1.0) } }

pub fn scaled(row: Row, factor: F64) -> Row {
  var out = [0.0; 5]
  for i in 0..5 { out[i] = row[i] * factor }
  out
}

pub fn highest(pieces: [Piece], step: Row) -> F64 { top(pieces, 0.0, step).at(step) }

fn top(pieces: [Piece], base: F64, step: Row) -> Piece {
  pieces.max_by(piece => piece.above(base, step)) else panic("there are pieces")
}

// The unknowns are the five parts of a step, and then a level that no piece may be above.
type Unknowns = [F64; 6]

// Says that the weighted sum of the unknowns is at most `most`.
data Limit { weights: Unknowns, most: F64 }

// A dozen is usual. This only stops a search that rounding has sent in circles.
const max_swaps = 200

// Smaller weights and pressures than these may be nothing but rounding.
const least_share = 1e-11
const least_pressure = 1e-13

// Returns the best step of those whose parts are each within ± their bound.
//
// It keeps six limits that hold the level up, and finds the corner where they meet. Then it swaps
// in a limit that the corner breaks, until there's none.
pub fn best_step(pieces: [Piece], bounds: Row) -> Row {
  // Each part is measured by its greatest effect on a piece, so that tolerances suit them all.
  var scales = [0.0; 5], room = [0.0; 5]
  for piece in pieces {
    for i in 0..5 { scales[i] = max(scales[i], piece.slopes[i].abs()) }
  }

  for i in 0..5 { room[i] = bounds[i] * scales[i] }

  var best = [0.0; 5]
  first = top(pieces, 0.0, best)
  var basis = [Limit.under(first, first.value, scales, room); 6], lowest = 0.0
  for i in 0..5 { basis[i] = Limit.side(i, -first.slopes[i], room) }

  slack = 4.0 * F64.epsilon() * room.sum()
  for _ in 0..max_swaps {
    corner = corner_of(basis) else break
    var step = [0.0; 5], outside = 0
    for i in 0..5 {
      if room[i] > 0.0 {
        step[i] = (corner[i] / scales[i]).clamp(-bounds[i], bounds[i])
      }

      if corner[i].abs() - room[i] > corner[outside].abs() - room[outside] { outside = i }
    }

    broken = if corner[outside].abs() - room[outside] > slack {
      Limit.side(outside, corner[outside], room)
    } else {
      piece = top(pieces, first.value, step)
      height = piece.above(first.value, step)
      if height < lowest { (best, lowest) = (step, height) }
      if height <= corner[5] + 4.0 * slack { break }
      Limit.under(piece, first.value, scales, room)
    }

    basis[relieved_by(broken, basis) else break] = broken
  }

  best
}

// The limit that keeps a piece under the level, which is counted from `base`.
fn Limit.under(piece: Piece, base: F64, scales: Row, room: Row) -> Limit {
  var weights = [0.0, 0.0, 0.0, 0.0, 0.0, -1.0]
  for i in 0..5 {
    if room[i] > 0.0 { weights[i] = piece.slopes[i] / scales[i] }
  }

  Limit { weights, most: base - piece.value }
}

// The limit on one part of the step, on the side that has the sign of `toward`.
fn Limit.side(part: Int, toward: F64, room: Row) -> Limit {
  var weights = [0.0; 6]
  weights[part] = F64(1.0).copysign(toward)
  Limit { weights, most: room[part] }
}

fn corner_of(basis: [Limit; 6]) -> Unknowns? {
  var matrix = [[0.0; 6]; 6], right = [0.0; 6]
  for i, limit in basis { (matrix[i], right[i]) = (limit.weights, limit.most) }
  solve(matrix, right)
}

// Returns which limit is the first to bear nothing, as `added` takes on the load. Of those that are
// about as early, it's the one that leaves the sharpest corner. (Harris, 1973.)
fn relieved_by(added: Limit, basis: [Limit; 6]) -> Int? {
  var columns = [[0.0; 6]; 6]
  for i, limit in basis {
    for j in 0..6 { columns[j][i] = limit.weights[j] }
  }

  pressures = try solve(columns, [0.0, 0.0, 0.0, 0.0, 0.0, -1.0])
  shares = try solve(columns, added.weights)
  var load = F64.infinity()
  for i, share in shares {
    if share > least_share {
      load = min(load, (max(pressures[i], 0.0) + least_pressure) / share)
    }
  }

  var relieved: Int? = none, largest = least_share
  for i, share in shares {
    if share > largest and pressures[i] <= load * share { (relieved, largest) = (i, share) }
  }

  relieved
}

// Gaussian elimination with partial pivoting. Returns none if the matrix is singular.
fn solve(matrix: [Unknowns; 6], right: Unknowns) -> Unknowns? {
  var rows = copy matrix, out = copy right
  for i in 0..6 {
    var pivot = i
    for j in i + 1..6 {
      if rows[j][i].abs() > rows[pivot][i].abs() { pivot = j }
    }

    rows.swap(i, pivot)
    out.swap(i, pivot)
    for j in i + 1..6 {
      if rows[j][i] == 0.0 { continue }

      factor = rows[j][i] / rows[i][i]
      for k in i + 1..6 { rows[j][k] -= factor * rows[i][k] }
      out[j] -= factor * out[i]
    }
  }

  for i in reverse 0..6 {
    for k in i + 1..6 { out[i] -= rows[i][k] * out[k] }
    out[i] /= rows[i][i]
    if not out[i].is_finite() { return none }
  }

  out
}
