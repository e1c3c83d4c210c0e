// Noise rounds off an ellipse's tips if they're sharper than it is, and the fit comes out too long.

import formfit { Options, fit_ellipse }
import random
import ./drawings { is_pinned_within }
import ./samples { are_near, around_ellipse, shaken_2d }

// The tips have a radius of 0.25.
test "an ellipse is flagged once its tips are under 3 times the noise, and keeps its numbers" {
  points = around_ellipse(100.0, 5.0, 600)
  clear = fit_ellipse(points, Options { point_noise: 0.08 }).shape
  expect is_pinned_within(clear.semi_major, 100.0, 0.037)
  expect is_pinned_within(clear.semi_minor, 5.0, 0.0095)

  blurred = fit_ellipse(points, Options { point_noise: 0.09 }).shape
  expect blurred.semi_major is :too_uncertain(major)
    and are_near([major.value, major.uncertainty], [100.0, 0.0427])
  expect blurred.semi_minor is :too_uncertain(minor)
    and are_near([minor.value, minor.uncertainty], [5.0, 0.0107])
  expect blurred.center.uncertainty.is_finite() and blurred.major_axis.uncertainty.is_finite()
}

test "a slender, noisy ellipse is always flagged, and a plumper one never" {
  set_time_limit(120s)
  var rng = random.new(each(0..100))
  b = each(5.0, 10.0, 20.0)
  points = shaken_2d(around_ellipse(100.0, b, 600), 1.0, edit rng)
  ellipse = fit_ellipse(points, Options { point_noise: 1.0 }).shape
  for radius in [ellipse.semi_major, ellipse.semi_minor] {
    expect if b < 20.0 { radius is :too_uncertain(_) } else { radius is :pinned(_) }
  }
}
