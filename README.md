# formfit
Turns measured points into a radius, a center and an axis. It fits lines, circles and ellipses to 2D points, and planes, spheres and cylinders to 3D points, by the least sum of squared perpendicular distances. It picks the simplest shape that meets your tolerance, and reports its dimensions with uncertainties, each point's signed deviation, and the worst point on either side. To judge a part as its drawing does, it also finds minimum zones, the sizes of plug and ring gauges, and the part's diameter, allowing for the probe's ball.

Add it to a program with `stet add PATH/TO/THIS/FOLDER shop/formfit`.

```stet
import shop/formfit
import vectors { vec2 }

fn main() {
  points = [
    vec2(15.002, 20.0), vec2(13.0, 23.999), vec2(7.0, 24.001),
    vec2(5.001, 20.0), vec2(7.0, 15.998), vec2(13.0, 16.002),
  ]

  // Every point has to be within 0.005 of the shape.
  fit = formfit.simplest_curve(points, 0.005).chosen else {
    Console.print("no shape meets the tolerance")
    return
  }

  if fit.shape is :circle(circle) {
    match circle.radius {
      :pinned(radius) => Console.print("radius {radius}")
      :arc_too_short(_) | :too_uncertain(_) => Console.print("probe more of the circle")
    }
  }

  Console.print("point {fit.highest.index} is highest, by {fit.highest.deviation.to_fixed(4)}")
}
```
This prints:
```text
radius 5.0002 ± 0.0025
point 0 is highest, by 0.0018
```
demo/main.stet is a longer example, which inspects a traced outline and a probed bore.

## Calls
| Call | Returns |
|-|-|
| `simplest_curve(points, tolerance, allowed, options)` | The first of line, circle and ellipse that meets the tolerance as `chosen`, or none. `rejected` holds the fits that fell short |
| `simplest_surface(points, tolerance, allowed, options)` | The same for plane, sphere and cylinder |
| `fit_line`, `fit_circle`, `fit_ellipse`, `fit_plane`, `fit_sphere`, `fit_cylinder`, each of `(points, options)` | The `Fit` of that shape, however well or badly it fits |
| `fit_curve(points, kind, options)`, `fit_surface(points, kind, options)` | The same, for a kind that's chosen as the program runs |
| `line_zone`, `circle_zone`, `plane_zone`, `sphere_zone`, `cylinder_zone`, each of `(points, options)` | The narrowest `Zone` that holds the points. An ellipse has none |
| `circle_plug`, `sphere_plug`, `cylinder_plug`, each of `(points, options)` | The largest `Gauge` that fits among the points, with none inside it |
| `circle_ring`, `sphere_ring`, `cylinder_ring`, each of `(points, options)` | The smallest `Gauge` that holds them all |
| `simplest_curve_by_zone`, `simplest_surface_by_zone`, each of `(points, tolerance, allowed, options)` | The same choice as above, with each shape judged by its zone |
| `diameter(measured, ball_diameter, side)` | The part's diameter as a plain number, from a round fit, zone or gauge, or from what was chosen |

`allowed` and `options` can be left out. Every call that tries a shape fails with `BadInput` for a coordinate that's NaN or beyond ±1e100, or for a negative tolerance or option. A `fit_` call fails with `NoFit` if the different points are too few, or don't determine the shape, as points along a line don't determine a circle.

**One probed line gets no surface.** A plane, a sphere and a cylinder all fail with `:collinear` if the points' width is under a thousandth of their length, as a `Plane` measures those. That also refuses a real wire or strip that's so slender, so fit a shorter piece of it.

**Allow only the shapes that the part could be.** Two rings probed in a bore also lie exactly on a sphere, which is simpler than a cylinder. So pass `[:plane, :cylinder]`, or probe three rings.

**A repeated point counts once,** so you can pass a closed outline as it is. A point that equals an earlier one in every coordinate (0 equals -0) has no part in the dimensions, uncertainties, flags, coverage or choice. It still gets its own deviation and counts in `rms_deviation()`, and every index is into the list as you gave it. Points that differ at all are different, even by a rounding error. So if an outline's last point was computed afresh, as at 360°, leave it out, or it will pass for a second measurement. **That can cost you the radius.** Two rings of four in a bore of radius 12.5 are flagged, but closing each at 360° can pin them at 13.346, even with a hint.

**With few points, give their noise if they're rough.** Several cylinders can fit about equally well, as three do for two rings of four points. You then get the best one, with uncertainties that reach the others, unless `axis_hint` rules them out. Eight different points or fewer can't show their own noise. So if you give no `point_noise`, another cylinder also counts if it's the best fit near its own axis, and misses no point by more than a thousandth of the greatest distance between two points. That's 0.03 for two rings that are 20 apart in a bore of diameter 25. If your points are rougher than that, give `point_noise`, or the wrong cylinder may be pinned.

**With few points in a bore, `point_noise` has to cover the part's own form error too,** and not just the probe's. Take two rings of four that are 20 apart, in a bore whose radius tapers from 12.5 to 12.515. With a `point_noise` of 0.002, the bore is ruled out, and a cylinder across it is pinned at the wrong radius of 13.35, even with a hint along the bore. It gets a diameter too, of 30.700 for a bore of 29.015 with a ball of 4. With 0.0075, which is half the taper, the hint gets the bore.

**Thousands of unrounded points, as from a CAD model, can go wrong as a cylinder.**
- A single perfect ring of more than about 4,000 points can fail with `:no_curvature`, where fewer get a flagged cylinder. Fit a plane and a circle to it instead.
- Points that lie exactly on two cylinders can get just one, pinned, even against a hint. On the edges of a hole of radius 3 through a shaft of radius 10, 7,200 points pin the hole. Give a `point_noise`, or round them to 9 places.

## What a Fit holds
- `deviations` has one for each point, in input order. They're positive outside a round shape, left of a line's `direction`, and on the side of a plane's `normal`.
- `highest` and `lowest` are the worst points, each an `index` and a `deviation`. `form_error()` is the distance between them, which is the straightness, roundness or flatness as measured from this fit. A drawing means the minimum zone, which is usually narrower.
- There are also `max_deviation()`, `rms_deviation()`, `meets(tolerance)` and `deviation_of(another_point)`.
- `shape` is one of these:

| Shape | Dimensions | How much the points cover |
|-|-|-|
| `Line` | `point`, `offset_uncertainty`, `direction` | `length` |
| `Circle` | `center`, `radius` | `coverage` |
| `Ellipse` | `center`, `major_axis`, `semi_major`, `semi_minor` | `coverage` |
| `Plane` | `point`, `offset_uncertainty`, `normal` | `length`, `width` |
| `Sphere` | `center`, `radius` | `coverage` |
| `Cylinder` | `center`, `axis`, `radius` | `coverage`, `length` |

A center or a direction has a `value` and an `uncertainty`. An uncertainty is the half-width of a 95% confidence interval, supposing that the points' errors are independent and alike. It's infinite if the points put no bound on the dimension. It includes the amount by which noise swells a round shape, which more points don't shrink. One that's widened to reach another cylinder also holds that cylinder's own interval. An ellipse's hold only about 87 times in 100 if it's nearly a circle, or is probed in a few clusters, and can nearly always miss if it's flagged for its sharp tips. If its semi-axes differ by no more than the sum of their uncertainties, the points can't show which way the part is oval, and `major_axis` has an infinite uncertainty. `coverage` has the `angle` of the smallest arc or cap that holds the points, and that part's `fraction` of the whole. A cap of a hemisphere or more may be up to 0.2° wider than the smallest. Angles are in radians.

A radius or a semi-axis is `:pinned(estimate)`, or else it's flagged as `:arc_too_short(estimate)` or `:too_uncertain(estimate)`. `even_if_flagged()` returns the estimate in any case.

**With few points and no `point_noise`, a pinned radius is often one that was lucky in its scatter.** Four points on 60° of a circle of radius 10, with errors of 0.05, hold their interval 19 times in 20. But one trial in twelve is pinned, and under half of those hold. With their noise given, none is pinned.

### When points can't settle a dimension
The points' noise here is `point_noise` or their scatter about the fit, whichever is more.

| The points | What you get |
|-|-|
| Are too flat: their depth is less than their length times a tenth of `min_arc`, in radians. That's about a twentieth of their length by default. One ring on a ball is too flat, and so are two places on a circle, two lines along a shaft, and two short arcs far apart in a bore | The radius is `:too_uncertain`, and all the shape's uncertainties are infinite |
| Are too flat for an ellipse, by `min_ellipse_arc`, which is about a sixth of their length by default. This only applies to ten different points or fewer, with no `point_noise` | The same, for both semi-axes. To pin a true sliver, give its noise or more points |
| Stand off their best line or plane by less than 3 times their noise, as a single ring does when it's fitted as a cylinder | The radius is `:too_uncertain` |
| Are just as many as the shape needs (2 for a line, 3 for a circle or a plane, 4 for a sphere, 5 for an ellipse or a cylinder), with no `point_noise` | All the uncertainties are infinite |
| Are on an ellipse whose tips have a radius of under 3 times their noise. That radius is the semi-minor axis squared, over the semi-major | Both semi-axes are `:too_uncertain`. They keep their uncertainties, which **may then hold far less often than 19 times in 20** |
| Stand off their best line, in root mean square, by less than 3 times their noise | A plane's `normal` has an infinite uncertainty |

Length and depth are the points' extents along the directions in which they spread most and least. For a cylinder, they're taken in the plane across its reported axis. A radius that's `:arc_too_short` keeps that flag and its uncertainties.

**Rough, short arcs that are close together can still pin a cylinder across the bore.** Take two arcs of 20° that are 2 apart, in a bore of radius 12.5, with five points on each that are 0.02 in and out by turns. They're pinned at a radius of 1.003, even with a hint. A `point_noise` of 0.02 gets them flagged. So give the roughness as noise, or probe a third arc.

**A line that's rough enough can still get a confident plane.** If its errors span over a thousandth of its length and all lie in one plane, they pass for the face's width, unless `point_noise` covers them.

To fit a circle to a ring that was probed in 3D, fit a plane, pass each point through its `flatten`, and bring the center back with its `lift`.

## Zones and gauges
A drawing's straightness, flatness, roundness or cylindricity is the `width` of the minimum zone. A bore's plug is the largest shaft that will enter it, and a shaft's ring is the smallest bore that it will enter. Their radii don't allow for the probe's ball, so use `diameter` for a size to compare with the drawing.

```stet
import shop/formfit
import vectors { vec3 }

fn main() {
  // The centers of a ball of diameter 4, in three rings of twelve. The bore has three lobes.
  ball = 4.0
  points = List.filled_by(36, i => {
    angle = F64(i % 12 * 30).to_radians()
    radius = 12.5 + 0.004 * (3.0 * angle).cos()
    vec3(radius * angle.cos(), radius * angle.sin(), F64(i / 12 * 10))
  })

  // The drawing allows a cylindricity of 0.01, and a shaft of diameter 28.99 has to enter.
  zone = formfit.cylinder_zone(points)
  Console.print("cylindricity {zone.width.to_fixed(4)}, passes: {zone.width <= 0.01}")

  plug = formfit.diameter(formfit.cylinder_plug(points), ball, :inside) catch why {
    Console.print("no diameter: {why}")
    return
  }

  Console.print("plug diameter {plug.to_fixed(4)}, enters: {plug >= 28.99}")
}
```
This prints:
```text
cylindricity 0.0080, passes: true
plug diameter 28.9920, enters: true
```

A `Zone` and a `Gauge` both have:
- `shape`, which for a zone is midway between its two sides. It's a `BareLine` (`point`, `direction`), a `BarePlane` (`point`, `normal`), a `BareCircle` or a `BareSphere` (`center`, `radius`, `coverage`), or a `BareCylinder` (those and `axis`).
- `deviations`, `highest`, `lowest` and `deviation_of(another_point)`, measured from that shape, with the same signs and ties as a `Fit`. A repeated point changes nothing, and gets its own deviation.
- `least_squares`, which is the `Fit` of the same points.

A zone also has `width` and `meets(tolerance)`. One that would be narrowest when flat gets a very large radius.

**These shapes rest on a few extreme points, so they state no uncertainty,** and that of `least_squares` isn't theirs. One stray point can move them. A `radius` is still `:pinned(value)`, `:arc_too_short(value)` or `:too_uncertain(value)`, and has `even_if_flagged()`. It's flagged whenever the least-squares radius is, and also if the points span less than `min_arc` about its own center or axis.

A cylinder is sought about the least-squares axis, so it follows `axis_hint`. On a part that's short beside its form error, a gauge can tilt a long way from that axis, so look at its `axis`, or use a circle.

A zone is refused just when the fit is, and for the same reason. So is a gauge, which can then also fail with `NoGauge`:

| `NoGauge` | When |
|-|-|
| `:not_hemmed_in` | The least-squares center or axis could shift or tilt without coming nearer to any point. A circle or a sphere needs a coverage over 180°. A cylinder can have more than that and still be free to tilt, so probe all round at both ends |
| `:slips_out` | The plug would slip out through a gap as it grows. That includes a cylinder's plug whose radius would be larger than a pinned least-squares radius by more than the least-squares form error |
| `:tips_over` | A cylinder's ring would tip over as it shrinks, and so pass for too small. It would tilt more than 45° from the least-squares axis, or its radius would be smaller than the least-squares one by more than the least-squares form error. If the least-squares radius is flagged, you get that ring instead, flagged too |

Even a good, long part can have a gauge refused if its points are few, since the gauge can tilt into the gaps between them. Rounding alone never refuses one.

### Choosing by zone
**The tolerance applies to each side, but a drawing gives the whole width.** A zone of 0.018 meets a tolerance of 0.009. So halve the drawing's figure, or you'll pass parts that are twice as far out as it allows. The same goes for `meets`.

`chosen`, and each `:out_of_tolerance` in `rejected`, is `:line(zone)`, `:circle(zone)` or `:least_squares_ellipse(fit)` for a curve, and `:plane(zone)`, `:sphere(zone)` or `:cylinder(zone)` for a surface. Each has `kind()`, `meets(tolerance)` and `width()`, which is none for an ellipse.

### A better one may lie farther off
The search slides from the least-squares shape until no small shift or tilt helps. A miss makes a zone too wide, a plug too small or a ring too large, and never leaves a point outside what you're told. These are the misses in about 1,000 trials each, with 8 to 100 points at random places (up to 30 for a plane), against a search with 60 more starts, or of every direction for a line or a plane:

| | Good parts, with noise up to 0.1% of the radius | Arcs of 5° to 30°, with that noise | Rough points, with noise of 3% to 30% |
|-|-|-|-|
| Line's zone | None | | 3%, by up to 5% of the width |
| Plane's zone | None | | 4%, by up to 7% |
| Circle's zone | None | None | 3%, by up to 12% |
| Sphere's zone | None | None | 8%, by up to 10% |
| Cylinder's zone | None | 0.4%, by up to 0.1% | 13%, by up to 14% |
| Circle's plug | None | | 13%, by up to 23% of the radius |
| Sphere's plug | None | | 36%, by up to 23% |
| Cylinder's plug | 0.6%, by up to 5% | | 20%, by up to 28% |
| Circle's or sphere's ring | None | | None |
| Cylinder's ring | 0.7%, by up to 4% | | 12%, by up to 17% |

For a line or a plane, the noise is a share of half its length. The good cylinders that missed all had 14 points or fewer. The trials counted any better gauge, even one so tilted that it would be refused. A miss isn't flagged as one.

## Diameters
A machine records the center of its probe's ball, so a bore's points are too small by one ball, and a shaft's too large. `diameter(measured, ball_diameter, side)` allows for that, as in the bore's check above.

- `measured` is the fit, zone, plug or ring of a circle, a sphere or a cylinder, or its `shape`, or whatever a `simplest_` call chose. A zone gives the diameter of its middle.
- `ball_diameter` is **the ball's diameter, and not its radius.** Give 0 for a traced picture.
- `side` has no default. `:inside`, as in a bore, gives twice the radius plus the ball. `:outside`, as on a shaft, gives twice the radius minus the ball.

A ball that's negative, infinite or NaN fails with `BadInput.ball`, before anything else. The call can then fail with `NoDiameter`:

| `NoDiameter` | When |
|-|-|
| `:not_round` | The shape turned out to be a line, a plane or an ellipse. Passing what can only be one of those, such as the result of `fit_line`, doesn't compile |
| `:arc_too_short`, `:too_uncertain` | The radius has that flag, which a plain number would lose. Probe more of the part. With just the points that a shape needs, such as three for a circle, give `point_noise` |
| `:no_part_left` | The diameter would be zero or less |
| `:not_finite` | It would be infinite or NaN, which takes a shape that you built yourself |

A least-squares diameter is twice as uncertain as its radius, if the ball's size is exact. These are its limits:
- **A flagged radius has no diameter,** whichever flag it has. To use one anyway, work it out from `even_if_flagged()`.
- **A diameter doesn't show its doubt, and by default it can be uncertain by 5%.** Two staggered rings of three that are 3 apart, in a bore of 25, pin a radius of 11.92 ± 0.58, and give a plain 23.835. Lower `max_relative_uncertainty` to what your drawing needs.
- **Flags go by the radius of the ball's centers,** so a shaft that's much thinner than the ball can be uncertain by far more of its own size. With a ball of 4, a pinned radius of 2.05 ± 0.043 gives a diameter of 0.100 that's uncertain by 0.086.
- **A chosen sphere gives its own diameter, even if a cylinder fits as well.** Two rings that are 20 apart in a bore of 29 are chosen as a sphere, and give 36.016 with a ball of 4. So allow only the shapes that the part could be.

## Options
| Field of `Options` | Default | Meaning |
|-|-|-|
| `point_noise` | 0 | The standard deviation of one measurement, if you know it. Uncertainties come from this or from the points' scatter, whichever gives more |
| `min_arc` | 30° | A radius is `:arc_too_short` if the points span less. It also sets how flat they may be |
| `min_ellipse_arc` | 90° | The same, for an ellipse |
| `max_relative_uncertainty` | 0.05 | A radius is `:too_uncertain` if its uncertainty is a larger share of it |
| `axis_hint` | none | Roughly a cylinder's axis, for when several cylinders fit about equally well. It only picks among those |

## Speed
bench/main.stet fits a million points on one core. A line or a plane takes 0.05 s, a circle 0.5 s, a sphere 1 to 2 s, a cylinder 2 s and an ellipse 5 s. Finding repeats adds about 0.05 to 0.2 s for each shape that's tried. Points that don't determine the shape are slower: a cylinder on a plane takes 10 s, and an ellipse on a straight edge 25 s. A sphere on two opposite caps of 2° takes 25 s too, and a cylinder on noisy readings of just four places nearly 2 minutes. A cylinder on a few dozen points takes about 10 ms. Points that are far off a circle, a sphere or an ellipse get more starts, which adds up to about 10 ms, or 0.1 s for an ellipse.

bench/zones.stet times zones and gauges. On a million points of a good part, each takes 0.1 to 0.3 s more than least squares, or up to 1.5 s more for a sphere. Choosing a surface by zone takes about 0.5 s more than choosing it by least squares.

## What's proved, and what's tested
The proofs say that a result agrees with your points and with the shape that it reports. **They don't say that this shape is your part's.** For every fit, zone and gauge, these are only tested:
- Good points get a result, and not a refusal.
- The shape is the best one. The search can miss that, at the rates that this page gives.
- A deviation is the true perpendicular distance.
- A repeated point changes nothing about the shape.

The tests use published examples, known shapes with random noise, brute-force searches and degenerate points.

These are proved of the fit that a `fit_` call returns, and of the one that a `simplest_` call chooses.

| Proved | Where the proof stops |
|-|-|
| Each point, repeated or not, has exactly one deviation, in input order, and it's measured against the shape that's returned. | That it's finite is checked on every call. |
| `highest` and `lowest` are the worst points, or the first of those that tie, and `max_deviation()` is the largest deviation on either side. | |
| A chosen shape is an allowed one, and every deviation is within the tolerance. No simpler allowed shape has a fit from this package that meets the tolerance. If none is chosen, no allowed shape has. | A simpler shape might meet the tolerance if it were placed some other way. |
| A radius is `:arc_too_short` exactly when the coverage's `angle` is under the limit. One that's `:pinned` has a reported uncertainty within the limit. | The uncertainty itself is only tested. |
| For a circle or a cylinder, that `angle` is the shortest arc that holds all your points, to within 1e-12, as seen from the reported center or axis. | **A short arc of your part can go unflagged if the wrong shape fits it better.** Rough arcs that are close together in a bore can be pinned as half of a cylinder that lies across it. A point's own angle, and `fraction`, are only tested. |
| For an ellipse it's the same, but measured as if the ellipse were squeezed into a circle. | Finding each point's place on the ellipse is only tested. |
| For a sphere, that `angle` is a cap about the reported center that holds all your points, with one on its rim. | That it's the smallest such cap is only tested, so a sphere's flag rests on that test. |
| Points that are too flat never get a `:pinned` radius, and its uncertainty is infinite unless it's `:arc_too_short`. For an ellipse, that's with ten different points or fewer and no `point_noise`. | Measuring their length and depth is only tested. So is that the other uncertainties are infinite too, and that deeper points are pinned. |
| Points whose width is under a thousandth of their length never get a plane, a sphere or a cylinder. | Measuring those is only tested. So is the reason for the refusal, and that wider points get a fit. |
| An ellipse is closed: its semi-axes are finite and positive, and the major is at least the minor. | They're clamped to between 1e-150 and 1e150, which is proved to change nothing if the points spread from 1e-30 to 1e50. That the center is finite is checked on every call. |
| An ellipse's `major_axis` has an infinite uncertainty unless its semi-axes differ by more than the sum of theirs. | That it has a bound when they do is only tested, and so are their uncertainties. |
| A hint only picks among the cylinders that were found to fit about equally well. | Only the picking is proved. Finding those cylinders, which of them the hint rules out, and that you get the best of the rest are only tested. |

Uncertainties are only tested: that they follow `point_noise`, that they hold 19 times in 20, and that they reach every cylinder that fits about equally well and that a hint doesn't rule out. So are the flag on an ellipse's sharp tips, and the infinite uncertainty of a narrow plane's normal.

These are proved of the zones and gauges that are returned, and of the zone that's chosen.

| Proved | Where the proof stops |
|-|-|
| Each point has exactly one deviation from the shape, in input order, and `highest` and `lowest` are as for a fit. | |
| A zone's `width` is twice its largest deviation, so every point lies within it. | That the shape is midway, to within rounding, is only tested. |
| A zone is no wider than the least-squares form error, or else it has the least-squares center, axis or direction. | That it's then no wider beyond rounding is only tested. |
| No point has a negative deviation from a plug, or a positive one from a ring, and one point touches each. | **That's about your points, and not the surface between them.** That the points hem a gauge in, and the limit on its tilt, are only tested. |
| A cylinder's `:pinned` ring is never smaller in radius than the least-squares cylinder, nor its plug larger, by more than the least-squares form error, beyond rounding. | That's checked on every call, and any other is refused. Rounding is 1e-14 of the sum of the fit's radius, its length and its center's largest coordinate. That a perfect part is never refused for it is only tested. |
| From a `_zone`, `_plug` or `_ring` call, `least_squares` is just what the `fit_` call returns. | That the refusals are the same is only tested. |
| A radius is `:pinned` exactly when the least-squares radius is and its own coverage isn't under `min_arc`, so points that are too flat never pin one. That coverage is about its own center or axis. | The coverage is proved as far as a fit's is, above. |
| A shape that's chosen by zone is an allowed one, and every deviation is within the tolerance. No simpler allowed shape has a zone from this package, or for an ellipse a fit, that meets the tolerance. If none is chosen, no allowed shape has. | That it tries the same zone as the shape's own call gives is only tested. |

That no small shift or tilt gives a narrower zone, a larger plug or a smaller ring is only tested.

These are proved of `diameter`, rounding included. A diameter is only as right as the radius that it comes from, and by default a pinned radius can be uncertain by 5%.

| Proved | Where the proof stops |
|-|-|
| Every diameter is finite and greater than zero. | That's checked on every call, and any other is refused. |
| A larger ball never makes a bore smaller, or a shaft larger. | It compares two balls that both give a diameter. |
| A pinned radius and a valid ball give twice the radius, plus the ball inside or minus it outside, whenever that's finite and greater than zero. A flagged radius never gives a diameter. | That it takes the radius and the flag from the right part of what you pass, and finds none in a line, a plane or an ellipse, is only tested. |
| A ball that's negative, infinite or NaN is always refused. | That you're told the right reason for a refusal, with a bad ball before any other, is only proved of an inner function. Passing the reason on to you is tested. |

**A round shape's fit comes from a search with several starts, which can miss the best fit** when the points are rough or hardly determine the shape. These are the misses in trials on such points, against a search with many more starts:

| Shape | Up to 100 points | 1,000 points |
|-|-|-|
| Circle | None in 64,000 | 1 in 400, by 2% of the sum of squares |
| Sphere | 1 in 56,000, by 0.0002% | 1 in 200, by 3% |
| Ellipse | 1 in 500, by up to 22% | Over half of shapeless clouds, by up to 6% |
| Cylinder | None in 2,000 | 1 in 25, by up to 3% |

Every ellipse and cylinder that missed in those trials had its radius flagged, but nothing guarantees that. With a ring of thousands of points and just two points off it, about 3 cylinders in 1,000 were pinned with an axis about 0.01 radians off. So probe more than a few points away from a dense scan.
