import random

fn piece(value: F64, x: F64, y: F64) -> Piece { Piece { value, slopes: [x, y, 0.0, 0.0, 0.0] } }

test "the step goes to where the pieces cross, or as far as its bound" {
  pieces = [piece(3.0, -1.0, 0.0), piece(0.0, 2.0, 0.0)]
  expect best_step(pieces, [5.0; 5]) == [1.0, 0.0, 0.0, 0.0, 0.0]
  expect best_step(pieces, [0.25; 5]) == [0.25, 0.0, 0.0, 0.0, 0.0]
  expect best_step(pieces, [0.0; 5]) == [0.0; 5]
}

test "a part that has a tiny effect is found as exactly as the others" {
  pieces = [piece(1.0, 1.0, -1e-20), piece(1.0, -1.0, -1e-20), piece(0.0, 0.0, 1e-20)]
  step = best_step(pieces, [1.0, 1e21, 0.0, 0.0, 0.0])
  expect step[0].is_near(0.0, 1e-14) and step[1].is_near(5e19, 1e6)
}

// Small whole numbers make many pieces tie, or repeat, which is where the method could go wrong.
test "no step on a grid is better than the one that's found" (seed: u32) {
  var rng = random.new(seed)
  pieces = List.filled_by(rng.between(1, 20), _ => {
    var slopes = [0.0; 5]
    for i in 0..5 { slopes[i] = F64(rng.between(-1, 1)) }
    Piece { value: F64(rng.between(0, 2)), slopes }
  })

  step = best_step(pieces, [1.0; 5])
  expect step.all(part => part.abs() <= 1.0)
  for index in 0..Int(5).pow(5) {
    var other = [0.0; 5]
    for i in 0..5 { other[i] = F64(index / Int(5).pow(i) % 5 - 2) / 2.0 }
    expect highest(pieces, step) <= highest(pieces, other) + 1e-13
  }
}

// Six pieces whose slopes add up to nothing can't all fall, so they're least where they meet.
test "a corner is found among pieces that only just miss it" (seed: u32) {
  var rng = random.new(seed), corner = [0.0; 5], last = [0.0; 5], pieces = List<Piece>()
  for i in 0..5 { corner[i] = rng.float() - 0.5 }
  for k in 0..60 {
    var slopes = [0.0; 5]
    for i in 0..5 {
      slopes[i] = if k == 5 { last[i] } else { rng.normal() }
    }

    for i in 0..5 { last[i] -= slopes[i] }
    miss = if k < 6 { 0.0 } else { F64(10.0).pow(-15.0 * rng.float()) }
    pieces.push(Piece { value: -Piece { value: miss, slopes }.at(corner), slopes })
  }

  rng.shuffle(edit pieces)
  expect highest(pieces, best_step(pieces, [1.0; 5])).abs() <= 1e-12
}
