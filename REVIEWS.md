# Reviews
These describe the commits that they name. Each bug and question below has since been fixed, or settled as built. README.md gives the limits that remain.

## 2027-01-09, of 946f18d
I called the package from a separate program. I tried 10,000 bores with lobes, taper and noise, 36,000 scans built from a known answer, and 2,500 plane and circle zones each against brute force. I also tried gauges on scattered points, how often intervals hold, scans of 200,000 to a million points with many ties, and about 250,000 calls on degenerate points and extreme options. The package never panicked or gave a NaN.

Below, (r, t, z) is the point (r cos t, r sin t, z). Options are the defaults unless they're given.

### Bugs
**1. Two short arcs in a bore get a pinned radius that's twice the true one.**
- Input: ten points, at t = 0°, 5°, 10°, 15° and 20°, at each of z = 0 and z = 50. Along each arc, r is 12.502, 12.498, 12.502, 12.498, 12.502.
- Right answer: a flagged radius and no diameter. The points cover 20° of a bore of radius 12.5, and fit it to 0.002. SPEC.md and rule 4 of NOTES.md say that so short an arc is flagged, and it is if every r is 12.5.
- What it did: `fit_cylinder` gave `:pinned(25.0001 ± 0.0004)`, with a coverage of 180° and an axis across the bore. With a ball of 4 inside, `diameter` gave 54.000 for a bore of 29. The zone, plug and ring are pinned at 25 too, and an `axis_hint` of (0, 0, 1) changes nothing.
- A `point_noise` of 0.002 gets these ten points flagged. But with 101 points on each arc, and r alternating as before, it's pinned at 25.0001 even with that noise and the hint. So are such arcs of 40°.
- It takes errors that are mostly along the radius, as roughness and form error are. With ten points on each 20° arc and random errors of 0.002 in r, it happened in 40 trials of 40. With errors of 0.0005 in z as well, it was 36, and with 0.002 in z, none.

**2. A good shaft's ring can be 10% too small, and a good bore's plug 2% too large, with no flag.**
- Input: (x, y, z) = (-1.28, -12.441, 9.371), (-3.857, -11.885, 8.342), (12.433, -1.32, 8.886), (-10.893, 6.135, 16.878), (10.825, 6.244, 12.304), (1.895, -12.352, 14.158), (0.292, 12.505, 3.622), (11.918, 3.785, 0.714), (10.455, -6.855, 3.293). Each is 12.495 to 12.509 from the z axis.
- Right answer: a ring of diameter about 25.01, or a refusal or a flag. README.md calls a ring the smallest bore that the shaft will enter. Least squares pins this shaft at a radius of 12.501 ± 0.007, and its axis to 0.13°.
- What it did: `cylinder_ring` gave a pinned ring that's tilted by 44°, and `diameter(ring, 0.0, :outside)` gave 22.398. A hint along z and a `point_noise` of 0.005 change nothing.
- `cylinder_plug` likewise gave a diameter of 25.569, tilted by 36°, for (-11.922, 3.738, 6.606), (11.938, -3.709, 19.729), (7.715, -9.837, 1.758), (-7.548, 9.979, 3.21), (-10.653, -6.546, 8.772), (-5.859, -11.034, 0.649), (-8.99, 8.688, 15.798), (5.168, -11.372, 12.316), (-7.864, -9.718, 9.631). Each is 12.491 to 12.513 from the z axis.
- Both errors pass a part that won't assemble. With 8 to 16 points at random on such a part, 19 rings and 5 plugs in about 9,900 of each were off by over 0.1 in diameter.
- Both keep to the owner's limit of 45° (rule 19). I count it as a bug because README.md only warns of a tilt on a part that's short beside its form error. These parts are over 16 long, with a form error under 0.015.

**3. A perfect ring of several thousand points is refused as a cylinder.**
- Input: `fit_cylinder` of (10, 360° × i / 7200, 0), for i from 0 to 7199.
- Right answer: the cylinder of radius 10, flagged, as NOTES.md promises for a perfect ring, and as 3,600 points get.
- What it did: it failed with `:no_curvature`. That starts at 4,000 to 6,000 points, depending on the radius.

### For the owner to decide
These follow README.md and NOTES.md, but each can hurt a user.
1. **Should `diameter` give a plain number that's only known to 5%?** Take (x, y, z) = (12.501, 0, 0), (-6.25, ±10.825, 0), (6.25, ±10.825, 3), (-12.5, 0, 3), in a bore of 25. A tilted cylinder fits as well, so the radius is 11.92 ± 0.58, which counts as pinned. The diameter is 23.835, with no sign of doubt. A hint along z gets 25.000.
2. **Should it refuse a chosen sphere when a cylinder fits as well?** Two rings of twelve at r = 12.5, 20 apart, are chosen as a sphere, by least squares and by zone. With a ball of 4 inside, the diameter is 36.016 for a bore of 29. README.md warns of the sphere, but not under Diameters.
3. **Should the flag go by the part's size, once the ball is taken off?** Six points at t = 0°, 30°, … 150°, with r alternately 2.06 and 2.04, and a ball of 4 outside, give a diameter of 0.100. It's uncertain by 0.086.
4. **Should a hint count for more against a cylinder across the bore?** README.md's tapered bore, with a `point_noise` of 0.002 and a hint along it, now gets a diameter too: 30.700 for a bore of 29.015, with a ball of 4.
5. **Should a few points with no `point_noise` pin a radius?** Take four points on 60° of a circle of radius 10, with random errors of 0.05. In 4,000 trials the interval held 19 times in 20, as promised. But of the 347 radii that were pinned, it held for only 154, and only pinned radii give diameters. With `point_noise` given, none was pinned.
6. **Are these times acceptable?** On a million points, `fit_cylinder` took 112 s if they were noisy readings of just four places, and `fit_sphere` took 25 s on two opposite caps of 2°. I don't count either as a real scan.

## 2027-01-09, a second look, of 5d8fe9a
I looked where the review above didn't, again from a separate program. I tried 5,000 ellipses built from a known answer, 5,900 outlines traced in pixels, and 12,000 circles and spheres with their zones and gauges. I also tried points that can't determine their shape, the edge of a cross hole, regular probing patterns, shuffled points, parts far from the origin, `flatten` and `lift`, and ordered scans of 50,000 points. Nothing panicked, order never mattered, and no call on those scans took 3 s. A dense ring with one to three points off it, which README.md warns of, got a good axis in all 750 trials. No code has changed since the review above, so its bugs still stand.

(r, t, z) is as above, and options are the defaults unless they're given.

### Bugs
**1. One ring on a ball, or two places on a round part, get a pinned radius that's far off.**
- Input: twelve points on a ball of radius 12.5 about the origin, at a latitude of 60°, and every 30° of longitude from 0°. They're alternately 12.498 and 12.502 from its center, and each coordinate is rounded to 4 places. The first two are (x, y, z) = (6.249, 0, 10.8236) and (5.4135, 3.1255, 10.827).
- Right answer: a flagged radius and no diameter. One ring lies on spheres of every larger size, and NOTES.md says that a single ring fitted as a sphere is `:too_uncertain`.
- What it did: `fit_sphere` gave `:pinned(7.234 ± 0.011)`, and `diameter` gave 14.468 for a ball of 25. The zone is pinned too, and `simplest_surface` chooses that sphere at a tolerance of 0.001. At a latitude of 30°, the diameter is 43.002.
- A circle does the same. Take three readings at each of two places that are 20° apart, on a radius of 12.5: (x, y) = (12.498, 0), (12.5, 0), (12.502, 0), (11.7443, 4.2746), (11.7462, 4.2753), (11.748, 4.2759). SPEC.md says that so short an arc is flagged. `fit_circle` gave `:pinned(2.2020 ± 0.0057)`.
- So does a cylinder, on two lines along a shaft: t = 0° and 20°, z = 0, 10, … 40, r = 12.498, 12.502, 12.498, … along each, rounded to 4 places. It gave `:pinned(2.2020 ± 0.0024)`, with the right axis direction, and with or without a hint.
- Like bug 1 above, it takes errors that are mostly along the surface's normal, but it needs no axis across the part. With 36 points at a latitude of 60°, and random errors of 0.002 along the normal, it happened in 100 trials of 100. With errors of 0.0005 in every coordinate as well, it was 56, and with 0.001, none. A `point_noise` of 0.002 gets all three inputs flagged.

**2. A slender, noisy ellipse's length is nearly always outside its stated uncertainty.**
- Input: `fit_ellipse` of (x, y) = (100 cos t, 5 sin t), at 600 even steps of t all round, with a `point_noise` of 1. Each point has `vec2(rng.normal(), rng.normal())` added, from `random.new(seed)`, for seeds 0 to 99.
- Right answer: a `semi_major` whose interval holds 100 about 95 times, or a flag. That's rule 7 of NOTES.md, whose exceptions are nearly round ellipses and clusters. README.md says that the uncertainty includes the amount by which noise swells the shape.
- What it did: all 100 were pinned, and 8 held. With 3,000 points none held, and seed 0 gave 101.50 ± 0.71. With 3,000 points and a semi-minor axis of 10, 57 held.
- With 600 points spaced evenly along the perimeter instead, 93 held. Outlines that were just rounded to pixels were fine too.

**3. A plane through one probed line is too sure of its normal.**
- Input: `fit_plane` of (x, y, z) = (10 i, 0, ±0.002), for i from 0 to 10, with the sign alternating. That's one line across a level face.
- Right answer: a refusal, or a normal whose uncertainty reaches z (rule 7). The line doesn't say how the face is tilted about it.
- What it did: the normal is (0, 1, 0), which is 90° off, with an uncertainty of 3e-11 radians. `plane_zone` gives a flatness of 0. With a `point_noise` of 0.002, the uncertainty is still only 34°.
- Errors that are alike in every direction also break rule 7, though the uncertainty is then plainly large. On a line 100 long, with errors of 0.01 and that `point_noise`, the true normal was within it in 132 trials of 200 with 20 points, and 120 with 1,000.

**4. Thousands of perfect points that lie on two cylinders get just one, pinned, even against a hint.**
- Input: the two edges of a hole of radius 3, drilled along z through a shaft of radius 10 that lies along x. For i from 0 to 7199, take (3, 360° × i / 7200, z), where z is √(100 − y²) for even i, and minus that for odd i.
- Right answer: a flagged radius that reaches both 3 and 10, or 10 with an `axis_hint` of (1, 0, 0). That's rules 8 and 9, and it's what 3,600 points get.
- What it did: `fit_cylinder` gave `:pinned(3 ± 2e-16)`, with or without the hint.
- I only saw it on unrounded points, as from a CAD model. Rounding them to 9 places, or giving `point_noise`, gets the right answer.

### For the owner to decide
1. **Should a point that differs from an earlier one only by rounding count as a repeat?** README.md says that it doesn't, but not that it can cost the radius. Take t = 0°, 90°, 180° and 270°, with r = 12.501, 12.499, 12.501, 12.499 at z = 0, and 12.5, 12.498, 12.502, 12.499 at z = 20. The radius is flagged, or 12.4999 ± 0.0021 with a hint along z. Now close each ring with its first r at t = 360°. The radius is `:pinned(13.34628 ± 0.00024)`, with or without the hint. With random errors of 0.002 in r, on a radius of 10, a wrong radius was pinned in 10 trials of 100.
