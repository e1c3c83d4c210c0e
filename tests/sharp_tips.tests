// Noise rounds off an ellipse's tips if they're sharper than it is, and the fit comes out too long.

import formfit { Options, fit_ellipse }
import random
import ./helpers/checks { are_near, is_pinned_within }
import ./helpers/point_makers { around_ellipse, elliptic_arc, log_uniform, shaken_2d, uniform }

// The tips have a radius of 0.25.
test "an ellipse is flagged once its tips are under 3 times the noise, and keeps its numbers" {
  points = around_ellipse(100.0, 5.0, 600)
  clear = fit_ellipse(points, Options { point_noise: 0.08 }).shape
  expect is_pinned_within(clear.semi_major, 100.0, 0.037)
  expect is_pinned_within(clear.semi_minor, 5.0, 0.0095)

  blurred = fit_ellipse(points, Options { point_noise: 0.09 }).shape
  expect blurred.semi_major is :too_uncertain(major)
    and are_near([major.value, major.uncertainty], [100.0, 0.0427])
  expect blurred.semi_minor is :too_uncertain(minor)
    and are_near([minor.value, minor.uncertainty], [5.0, 0.0107])
  expect blurred.center.uncertainty.is_finite() and blurred.major_axis.uncertainty.is_finite()
}

test "a slender, noisy ellipse is always flagged, and a plumper one never" {
  set_time_limit(120s)
  var rng = random.new(each(0..100))
  b = each(5.0, 10.0, 20.0)
  points = shaken_2d(around_ellipse(100.0, b, 600), 1.0, edit rng)
  ellipse = fit_ellipse(points, Options { point_noise: 1.0 }).shape
  for radius in [ellipse.semi_major, ellipse.semi_minor] {
    expect if b < 20.0 { radius is :too_uncertain(_) } else { radius is :pinned(_) }
  }
}

test "pinned semi-axes hold about 19 times in 20, however slender and noisy the ellipse" {
  set_time_limit(120s)
  var rng = random.new(1), pinned = 0, majors = 0, minors = 0
  for _ in 0..200 {
    (b, noise) = (uniform(edit rng, 3.0, 20.0), log_uniform(edit rng, 0.1, 2.0))
    points = shaken_2d(around_ellipse(100.0, b, 600), noise, edit rng)
    options = Options { point_noise: if rng.below(2) == 0 { noise } else { 0.0 } }
    ellipse = fit_ellipse(points, options).shape
    if ellipse.semi_major is :pinned(major) and ellipse.semi_minor is :pinned(minor) {
      pinned += 1
      majors += Int(major.value.is_near(100.0, major.uncertainty))
      minors += Int(minor.value.is_near(b, minor.uncertainty))
    }
  }

  expect pinned > 70
  expect F64(min(majors, minors)) / F64(pinned) >= 0.92
}

test "sharp tips leave a short arc its own flag" {
  tip = elliptic_arc(100.0, 5.0, 0.0, -0.5, 60.0, 50)
  ellipse = fit_ellipse(tip, Options { point_noise: 0.09 }).shape
  expect ellipse.semi_major is :arc_too_short(_) and ellipse.semi_minor is :arc_too_short(_)
}
