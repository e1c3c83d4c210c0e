import formfit { BadInput, Estimate, Extreme, Options, fit_line }
import random
import vectors { vec2 }
import ./helpers/checks { is_about_95_percent }
import ./helpers/point_makers { heading, shaken_2d }

test "deviations are signed and in input order, with the worst on each side" {
  fit = fit_line([
    vec2(2.0, 1.5),
    vec2(-9.0, 1.0),
    vec2(1.0, 0.75),
    vec2(13.0, 1.0),
    vec2(3.0, 0.75),
  ])
  expect fit.shape.point == vec2(2.0, 1.0) and fit.shape.direction.value == vec2(1.0, 0.0)
  expect fit.shape.length.is_near(22.0, 1e-12)
  expect fit.deviations == [0.5, 0.0, -0.25, 0.0, -0.25]
  expect fit.highest == Extreme { index: 0, deviation: 0.5 }
  expect fit.lowest == Extreme { index: 2, deviation: -0.25 }
  expect fit.form_error() == 0.75 and fit.max_deviation() == 0.5
  expect fit.rms_deviation() == F64(0.075).sqrt()
}

test "distance is perpendicular, and not vertical" {
  // Regressing y on x would give a slope of 0.6.
  fit = fit_line([vec2(2.0, 2.0), vec2(-2.0, -2.0), vec2(-1.0, 1.0), vec2(1.0, -1.0)])
  expect fit.shape.direction.value.x.is_near(fit.shape.direction.value.y, 1e-15)
  expect fit.deviations[2].is_near(F64(2.0).sqrt(), 1e-15)
}

test "a vertical line points up, whichever way it was traced" {
  expect fit_line([vec2(3.0, 5.0), vec2(3.0, 1.0)]).shape.direction.value == vec2(0.0, 1.0)
}

test "two points have no uncertainty to report, unless the noise is given" {
  points = [vec2(0.0, 0.0), vec2(4.0, 0.0)]
  expect fit_line(points).shape.offset_uncertainty == F64.infinity()
  line = fit_line(points, Options { point_noise: 0.1 }).shape
  expect line.offset_uncertainty.is_near(1.96 * 0.1 / F64(2.0).sqrt(), 1e-4)
  expect fit_line(points, Options { point_noise: -1.0 }) fails BadInput.option("point_noise")
}

test "a square of points has no direction" {
  square = [vec2(0.0, 0.0), vec2(1.0, 0.0), vec2(1.0, 1.0), vec2(0.0, 1.0)]
  expect fit_line(square).shape.direction.uncertainty > 10.0
}

test "a line's uncertainties hold 19 times in 20" {
  var rng = random.new(1), offsets = 0, angles = 0
  exact = List.filled_by(6, i => heading(0.4) * F64(i * i))
  for _ in 0..400 {
    line = fit_line(shaken_2d(exact, 0.01, edit rng)).shape
    offsets += Int(heading(0.4).cross(line.point).abs() <= line.offset_uncertainty)
    angles += Int(heading(0.4).cross(line.direction.value).abs() <= line.direction.uncertainty)
  }

  expect is_about_95_percent(offsets) and is_about_95_percent(angles)
}

test "an estimate prints two digits of its uncertainty" {
  expect "{Estimate { value: 12.500349, uncertainty: 0.001234 }}" == "12.5003 ± 0.0012"
  expect "{Estimate { value: 2.5, uncertainty: F64.infinity() }}" == "2.5 ± Infinity"
}

test "a diagonal edge has the same high side, whichever way it was traced" {
  pixels =
    [(2, 39), (5, 35), (5, 36), (39, 2), (35, 5), (36, 5)].map(((x, y)) => vec2(F64(x), F64(y)))
  expect fit_line(each(pixels, pixels.reversed())).shape.direction.value.x > 0.0
}
