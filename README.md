# formfit
formfit turns measured points into a radius, a center and an axis. The points might be probed on a machined part, or traced from a picture. It fits lines, circles and ellipses to 2D points, and planes, spheres and cylinders to 3D points. It picks the simplest shape that's close enough, says how sure it is of each dimension, and shows how far each point departs from perfect form.

- [Fit a shape to your points](#fit-a-shape-to-your-points) is the main job, and the place to start.
- [Check a part against its drawing](#check-a-part-against-its-drawing) covers roundness, flatness, gauges and diameters.
- [Limits](#limits) lists the ways that an answer can mislead you. Read it before you pass or scrap a part.
- [What's proved, and what's tested](#whats-proved-and-whats-tested) says how far each promise has been checked.

## Fit a shape to your points
These are the words that you'll need:
- A point's **deviation** is its perpendicular distance from a shape, with a sign for the side that it's on.
- A **fit** is the shape whose deviations have the least sum of squares, together with those deviations. It's also called the least-squares fit.
- Your **tolerance** is the largest deviation that you'll accept, on either side.
- An **uncertainty** says how far off a dimension may be. The true value should be within it 19 times in 20.
- A radius is **pinned** if the points settle it. Otherwise it's **flagged**, and your part's own radius may be far from it.
- A **bore** is a round hole in a part, and a **shaft** is a round rod.

Add the package to a program with `stet add PATH/TO/THIS/FOLDER shop/formfit`. Then pass your points and your tolerance to `simplest_curve`. It tries a line, a circle and an ellipse, in that order, and chooses the first whose fit meets the tolerance.

```stet
import shop/formfit
import vectors { vec2 }

fn main() {
  points = [
    vec2(15.002, 20.0), vec2(13.0, 23.999), vec2(7.0, 24.001),
    vec2(5.001, 20.0), vec2(7.0, 15.998), vec2(13.0, 16.002),
  ]

  // Every point has to be within 0.005 of the shape.
  fit = formfit.simplest_curve(points, 0.005).chosen else {
    Console.print("no shape meets the tolerance")
    return
  }

  if fit.shape is :circle(circle) {
    match circle.radius {
      :pinned(radius) => Console.print("radius {radius}")
      :arc_too_short(_) | :too_uncertain(_) => Console.print("probe more of the circle")
    }
  }

  Console.print("point {fit.highest.index} is highest, by {fit.highest.deviation.to_fixed(4)}")
}
```
This prints:
```text
radius 5.0002 ± 0.0025
point 0 is highest, by 0.0018
```
For 3D points, call `simplest_surface`, which tries a plane, a sphere and a cylinder. demo/main.stet is a longer example, which inspects a traced outline and a probed bore.

### The calls that fit
| Call | What it returns |
|-|-|
| `simplest_curve(points, tolerance, allowed, options)`, `simplest_surface(points, tolerance, allowed, options)` | A choice, whose `chosen` is the simplest `Fit` that meets the tolerance, or none. Its `rejected` lists the shapes that fell short |
| `fit_line`, `fit_circle`, `fit_ellipse`, `fit_plane`, `fit_sphere`, `fit_cylinder`, each of `(points, options)` | The `Fit` of that shape, however well or badly it fits |
| `fit_curve(points, kind, options)`, `fit_surface(points, kind, options)` | The same, for a kind that's chosen as the program runs |

`allowed` lists the shapes to try, as in `[:plane, :cylinder]`. You can leave out `allowed` and `options`.

A line needs 2 different points, a circle or a plane 3, a sphere 4, and an ellipse or a cylinder 5. A `fit_` call fails with `NoFit` if there are too few, or if they don't determine the shape, as points along a line don't determine a circle. Every call that tries a shape fails with `BadInput` for a coordinate that's NaN or beyond ±1e100, or for a negative tolerance or option.

A repeated point counts once, so you can pass a closed outline as it is. A point that equals an earlier one in every coordinate (0 equals -0) has no part in the dimensions, uncertainties, flags or choice, or in how much of the shape is covered. It still gets its own deviation, and every index is into the list as you gave it.

To fit a circle to a ring that was probed in 3D, fit a plane, pass each point through its `flatten`, and bring the center back with its `lift`.

### What a fit holds
- `deviations` has one for each point, in input order. They're positive outside a round shape, left of a line's `direction`, and on the side of a plane's `normal`.
- `highest` and `lowest` are the worst points on the two sides, each an `index` and a `deviation`.
- `form_error()` is the distance between those two. This **form error** is the straightness, roundness or flatness as measured from the fit.
- There are also `max_deviation()`, `meets(tolerance)`, `deviation_of(another_point)` and `rms_deviation()`, which counts repeated points too.
- `shape` is one of these:

| Shape | Dimensions | How much the points cover |
|-|-|-|
| `Line` | `point`, `offset_uncertainty`, `direction` | `length` |
| `Circle` | `center`, `radius` | `coverage` |
| `Ellipse` | `center`, `major_axis`, `semi_major`, `semi_minor` | `coverage` |
| `Plane` | `point`, `offset_uncertainty`, `normal` | `length`, `width` |
| `Sphere` | `center`, `radius` | `coverage` |
| `Cylinder` | `center`, `axis`, `radius` | `coverage`, `length` |

A center or a direction has a `value` and an `uncertainty`, which is infinite if the points put no bound on it. `coverage` has the `angle` of the smallest arc or cap that holds the points, and that part's `fraction` of the whole. Angles are in radians, and lengths are in your own units.

A radius or a semi-axis is `:pinned(estimate)`, or else it's flagged as `:arc_too_short(estimate)` or `:too_uncertain(estimate)`. The estimate has a `value` and an `uncertainty` too, and `even_if_flagged()` returns it in any case.

### Options
| Field of `Options` | Default | Meaning |
|-|-|-|
| `point_noise` | 0 | The standard deviation of one measurement, if you know it |
| `min_arc` | 30° | The least that the points have to span, for a radius to be pinned. It also sets how flat they may be |
| `min_ellipse_arc` | 90° | The same, for an ellipse |
| `max_relative_uncertainty` | 0.05 | The largest uncertainty that a pinned radius may have, as a share of it |
| `axis_hint` | none | Roughly a cylinder's axis. It only picks among cylinders that fit about equally well |

### When points can't settle a dimension
The points' **noise** is `point_noise` or their scatter about the fit, whichever is more, and uncertainties come from it. Their **length** and **depth** are their extents along the directions in which they spread most and least. For a cylinder, those are taken in the plane across its reported axis.

| If the points | You get |
|-|-|
| Span less than `min_arc`, or `min_ellipse_arc` for an ellipse | The radius is `:arc_too_short`. It keeps that flag and its uncertainties even if the points are also too flat |
| Leave the radius more uncertain than `max_relative_uncertainty` allows | The radius is `:too_uncertain` |
| Are just as many as the shape needs, with no `point_noise` | All the uncertainties are infinite |
| Stand off their best line or plane by less than 3 times their noise, as a single ring does when it's fitted as a cylinder | The radius is `:too_uncertain` |
| Are **too flat**, which means that their depth is less than their length times a tenth of `min_arc`, in radians. That's about a twentieth of their length by default. One ring on a ball is too flat, and so are two places on a circle, two lines along a shaft, and two short arcs far apart in a bore | The radius is `:too_uncertain`, and all the shape's uncertainties are infinite |
| Are too flat for an ellipse, by `min_ellipse_arc`, which is about a sixth of their length by default. This only applies to ten different points or fewer, with no `point_noise` | The same, for both semi-axes. To pin a true sliver, give its noise or more points |
| Are on an ellipse with **sharp tips**, whose radius is under 3 times their noise. That radius is the semi-minor axis squared, over the semi-major | Both semi-axes are `:too_uncertain`, and keep their uncertainties |
| Are on an ellipse whose semi-axes differ by no more than the sum of their uncertainties | `major_axis` has an infinite uncertainty, since they can't show which way the part is oval |
| Suit several cylinders about equally well, as two rings of four points suit three | You get the best one. Its uncertainties are widened to reach the others, each with its own uncertainty, unless `axis_hint` rules those out |
| Are fitted as a plane, and stand off their best line, in root mean square, by less than 3 times their noise | The `normal` has an infinite uncertainty |

## Check a part against its drawing
A drawing asks for things that a least-squares fit doesn't give:
- A **zone** is the narrowest band that holds all the points, such as that between two circles with one center. Its width is what a drawing means by straightness, flatness, roundness or cylindricity, and is usually less than the fit's form error.
- A **plug** is the largest shape that fits among the points, with none inside it. It stands for the largest shaft that will enter a bore.
- A **ring** gauge, unlike a ring of probed points, is the smallest shape that holds them all. It stands for the smallest bore that a shaft will enter. Plugs and rings are both called **gauges**.
- A machine records the center of its probe's **ball**, so a bore's points are too small by one ball, and a shaft's too large. No radius allows for that, so call `diameter` for a size to compare with the drawing.

```stet
import shop/formfit
import vectors { vec3 }

fn main() {
  // The centers of a ball of diameter 4, in three rings of twelve. The bore has three lobes.
  ball = 4.0
  points = List.filled_by(36, i => {
    angle = F64(i % 12 * 30).to_radians()
    radius = 12.5 + 0.004 * (3.0 * angle).cos()
    vec3(radius * angle.cos(), radius * angle.sin(), F64(i / 12 * 10))
  })

  // The drawing allows a cylindricity of 0.01, and a shaft of diameter 28.99 has to enter.
  zone = formfit.cylinder_zone(points)
  Console.print("cylindricity {zone.width.to_fixed(4)}, passes: {zone.width <= 0.01}")

  plug = formfit.diameter(formfit.cylinder_plug(points), ball, :inside) catch why {
    Console.print("no diameter: {why}")
    return
  }

  Console.print("plug diameter {plug.to_fixed(4)}, enters: {plug >= 28.99}")
}
```
This prints:
```text
cylindricity 0.0080, passes: true
plug diameter 28.9920, enters: true
```

### Zones and gauges
| Call | What it returns |
|-|-|
| `line_zone`, `circle_zone`, `plane_zone`, `sphere_zone`, `cylinder_zone`, each of `(points, options)` | A `Zone`. An ellipse has none |
| `circle_plug`, `sphere_plug`, `cylinder_plug`, each of `(points, options)` | The plug, as a `Gauge` |
| `circle_ring`, `sphere_ring`, `cylinder_ring`, each of `(points, options)` | The ring, as a `Gauge` |
| `simplest_curve_by_zone`, `simplest_surface_by_zone`, each of `(points, tolerance, allowed, options)` | The simplest shape whose zone meets the tolerance, as a choice |

A `Zone` and a `Gauge` both have:
- `shape`, which for a zone is midway between its two sides. It's a `BareLine` (`point`, `direction`), a `BarePlane` (`point`, `normal`), a `BareCircle` or a `BareSphere` (`center`, `radius`, `coverage`), or a `BareCylinder` (those and `axis`). A bare shape has no uncertainties.
- `deviations`, `highest`, `lowest` and `deviation_of(another_point)`, measured from that shape. Signs, ties and repeated points are as for a `Fit`.
- `least_squares`, which is the `Fit` of the same points. A cylinder is sought about that fit's axis, so it follows `axis_hint`.

A zone also has `width` and `meets(tolerance)`. One that would be narrowest when flat gets a very large radius.

**A tolerance is for each side, but a drawing gives the whole width.** A zone of 0.018 meets a tolerance of 0.009. So halve the drawing's figure for `meets` and for a choice, or you'll pass parts that are twice as far out as it allows.

A bare `radius` is `:pinned(value)`, `:arc_too_short(value)` or `:too_uncertain(value)`, and has `even_if_flagged()`. It's flagged whenever the least-squares radius is, and also if the points span less than `min_arc` about its own center or axis.

In a choice by zone, `chosen`, and each `:out_of_tolerance` in `rejected`, is `:line(zone)`, `:circle(zone)` or `:least_squares_ellipse(fit)` for a curve, and `:plane(zone)`, `:sphere(zone)` or `:cylinder(zone)` for a surface. Each has `kind()`, `meets(tolerance)` and `width()`, which is none for an ellipse.

A zone is refused just when the fit is, and for the same reason. So is a gauge, which can then also fail with `NoGauge`:

| `NoGauge` | When |
|-|-|
| `:not_hemmed_in` | The least-squares center or axis could shift or tilt without coming nearer to any point. A circle or a sphere needs a coverage over 180°. A cylinder can have more than that and still be free to tilt, so probe all round at both ends |
| `:slips_out` | The plug would slip out through a gap as it grows. That includes a cylinder's plug whose radius would be larger than a pinned least-squares radius by more than the least-squares form error |
| `:tips_over` | A cylinder's ring would tip over as it shrinks, and so pass for too small. It would tilt more than 45° from the least-squares axis, or its radius would be smaller than the least-squares one by more than the least-squares form error. If the least-squares radius is flagged, you get that ring instead, flagged too |

### Diameters
`diameter(measured, ball_diameter, side)` returns the part's diameter as a plain number.
- `measured` is the fit, zone, plug or ring of a circle, a sphere or a cylinder, or its `shape`, or whatever a `simplest_` call chose. A zone gives the diameter of its middle.
- `ball_diameter` is the ball's diameter, and not its radius. Give 0 for a traced picture.
- `side` has no default. `:inside`, as in a bore, gives twice the radius plus the ball. `:outside`, as on a shaft, gives twice the radius minus the ball.

A ball that's negative, infinite or NaN fails with `BadInput.ball`, before anything else. The call can then fail with `NoDiameter`:

| `NoDiameter` | When |
|-|-|
| `:not_round` | The shape turned out to be a line, a plane or an ellipse. Passing what can only be one of those, such as the result of `fit_line`, doesn't compile |
| `:arc_too_short`, `:too_uncertain` | The radius has that flag, which a plain number would lose. Probe more of the part, or give `point_noise` if you have just the points that the shape needs. To use a flagged radius anyway, work the diameter out from `even_if_flagged()` |
| `:no_part_left` | The diameter would be zero or less |
| `:not_finite` | It would be infinite or NaN, which takes a shape that you built yourself |

## Limits
Besides the [flags](#when-points-cant-settle-a-dimension) and refusals above, these are the package's limits, by subject: [probing](#limits-on-how-you-probe), [cylinders](#limits-on-cylinders), [uncertainties](#limits-on-uncertainties), [zones and gauges](#limits-on-zones-and-gauges), [diameters](#limits-on-diameters), [the searches](#how-often-a-search-misses-the-best-shape) and [speed](#speed).

### Limits on how you probe
- **Allow only the shapes that the part could be.** Two rings in a bore also lie exactly on a sphere, which is simpler than a cylinder, and is chosen. If they're 20 apart in a bore of 29, that sphere gives a diameter of 36.016 with a ball of 4. So pass `[:plane, :cylinder]`, or probe three rings.
- **Points that differ at all are different,** even by a rounding error. If an outline's last point was computed afresh, as at 360°, leave it out, or it will pass for a second measurement. Two rings of four in a bore of radius 12.5 are flagged, but closing each at 360° can pin them at 13.346, even with a hint.
- **One probed line gets no surface.** A plane, a sphere and a cylinder all fail with `:collinear` if the points' width is under a thousandth of their length, as a `Plane` measures those. That also refuses a real wire or strip that's so slender, so fit a shorter piece of it.
- **A line that's rough enough can still get a confident plane.** If its errors span over a thousandth of its length and all lie in one plane, they pass for the face's width, unless `point_noise` covers them.

### Limits on cylinders
- **With few points, give their noise if they're rough,** or the wrong cylinder may be pinned. Eight different points or fewer can't show their own noise. So with no `point_noise`, another cylinder also counts as fitting about equally well if it's the best fit near its own axis, and misses no point by more than a thousandth of the greatest distance between two points. That's 0.03 for two rings that are 20 apart in a bore of diameter 25, and it doesn't cover rougher points.
- **With few points in a bore, `point_noise` has to cover the part's own form error too,** and not just the probe's. Take two rings of four that are 20 apart, in a bore whose radius tapers from 12.5 to 12.515. With a `point_noise` of 0.002, the bore is ruled out, and a cylinder across it is pinned at the wrong radius of 13.35, even with a hint along the bore. It gets a diameter too, of 30.700 for a bore of 29.015 with a ball of 4. With 0.0075, which is half the taper, the hint gets the bore.
- **Rough, short arcs that are close together can pin a cylinder across the bore.** Take two arcs of 20° that are 2 apart, in a bore of radius 12.5, with five points on each that are 0.02 in and out by turns. They're pinned at a radius of 1.003, even with a hint. A `point_noise` of 0.02 gets them flagged. So give the roughness as noise, or probe a third arc.
- **Thousands of unrounded points, as from a CAD model, can go wrong in two ways.**
  - A single perfect ring of more than about 4,000 points can fail with `:no_curvature`, where fewer get a flagged cylinder. Fit a plane and a circle to it instead.
  - Points that lie exactly on two cylinders can get just one, pinned, even against a hint. On the edges of a hole of radius 3 through a shaft of radius 10, 7,200 points pin the hole. Give a `point_noise`, or round them to 9 places.
- **Probe more than a few points away from a dense scan.** With a ring of thousands of points and just two points off it, about 3 cylinders in 1,000 were pinned with an axis about 0.01 radians off.

### Limits on uncertainties
- **An uncertainty supposes that the points' errors are independent and alike.** It's the half-width of a 95% confidence interval. It includes the amount by which noise swells a round shape, which more points don't shrink.
- **With few points and no `point_noise`, a pinned radius is often one that was lucky in its scatter.** Four points on 60° of a circle of radius 10, with errors of 0.05, hold their interval 19 times in 20. But one trial in twelve is pinned, and under half of those hold. With their noise given, none is pinned.
- **An ellipse's uncertainties can hold less often.** They hold only about 87 times in 100 if it's nearly a circle, or is probed in a few clusters. They can nearly always miss if it's flagged for its sharp tips.
- **A sphere's coverage can be a little wide.** A cap of a hemisphere or more may be up to 0.2° wider than the smallest.

### Limits on zones and gauges
- **They rest on a few extreme points,** so one stray point can move them. That's why they state no uncertainty, and that of `least_squares` isn't theirs.
- **They only know your points,** and not the surface between them.
- **A cylinder's gauge can tilt a long way** from the least-squares axis, on a part that's short beside its form error. So look at its `axis`, or use a circle.
- **Even a good, long part can have a gauge refused** if its points are few, since the gauge can tilt into the gaps between them. Rounding alone never refuses one.

### Limits on diameters
- **A diameter doesn't show its doubt, and by default it can be uncertain by 5%.** A least-squares diameter is twice as uncertain as its radius, if the ball's size is exact. Two staggered rings of three that are 3 apart, in a bore of 25, pin a radius of 11.92 ± 0.58, and give a plain 23.835. Lower `max_relative_uncertainty` to what your drawing needs.
- **Flags go by the radius of the ball's centers,** so a shaft that's much thinner than the ball can be uncertain by far more of its own size. With a ball of 4, a pinned radius of 2.05 ± 0.043 gives a diameter of 0.100 that's uncertain by 0.086.

### How often a search misses the best shape
A round shape's fit comes from a search with several starts. It can miss the best fit when the points are rough or hardly determine the shape. These are the misses in trials on such points, against a search with many more starts:

| Shape | Up to 100 points | 1,000 points |
|-|-|-|
| Circle | None in 64,000 | 1 in 400, by 2% of the sum of squares |
| Sphere | 1 in 56,000, by 0.0002% | 1 in 200, by 3% |
| Ellipse | 1 in 500, by up to 22% | Over half of shapeless clouds, by up to 6% |
| Cylinder | None in 2,000 | 1 in 25, by up to 3% |

Every ellipse and cylinder that missed in those trials had its radius flagged, but nothing guarantees that.

The search for a zone or a gauge slides from the least-squares shape until no small shift or tilt helps, so a better one may lie farther off. A miss makes a zone too wide, a plug too small or a ring too large. It never leaves a point outside what you're told, and it isn't flagged as a miss. These are the misses in about 1,000 trials each, with 8 to 100 points at random places (up to 30 for a plane), against a search with 60 more starts, or of every direction for a line or a plane:

| | Good parts, with noise up to 0.1% of the radius | Arcs of 5° to 30°, with that noise | Rough points, with noise of 3% to 30% |
|-|-|-|-|
| Line's zone | None | | 3%, by up to 5% of the width |
| Plane's zone | None | | 4%, by up to 7% |
| Circle's zone | None | None | 3%, by up to 12% |
| Sphere's zone | None | None | 8%, by up to 10% |
| Cylinder's zone | None | 0.4%, by up to 0.1% | 13%, by up to 14% |
| Circle's plug | None | | 13%, by up to 23% of the radius |
| Sphere's plug | None | | 36%, by up to 23% |
| Cylinder's plug | 0.6%, by up to 5% | | 20%, by up to 28% |
| Circle's or sphere's ring | None | | None |
| Cylinder's ring | 0.7%, by up to 4% | | 12%, by up to 17% |

For a line or a plane, the noise is a share of half its length. The good cylinders that missed all had 14 points or fewer. The trials counted any better gauge, even one so tilted that it would be refused.

### Speed
bench/main.stet fits a million points on one core. A line or a plane takes 0.05 s, a circle 0.5 s, a sphere 1 to 2 s, a cylinder 2 s and an ellipse 5 s. Finding repeats adds about 0.05 to 0.2 s for each shape that's tried. Points that don't determine the shape are slower: a cylinder on a plane takes 10 s, and an ellipse on a straight edge 25 s. A sphere on two opposite caps of 2° takes 25 s too, and a cylinder on noisy readings of just four places nearly 2 minutes. A cylinder on a few dozen points takes about 10 ms. Points that are far off a circle, a sphere or an ellipse get more starts, which adds up to about 10 ms, or 0.1 s for an ellipse.

bench/zones.stet times zones and gauges. On a million points of a good part, each takes 0.1 to 0.3 s more than least squares, or up to 1.5 s more for a sphere. Choosing a surface by zone takes about 0.5 s more than choosing it by least squares.

## What's proved, and what's tested
The compiler proves some promises for every input. They say that a result agrees with your points and with the shape that it reports. **They don't say that this shape is your part's.** For every fit, zone and gauge, these are only tested:
- Good points get a result, and not a refusal.
- The shape is the best one, apart from the misses above.
- A deviation is the true perpendicular distance.
- A repeated point changes nothing about the shape.

The tests use published examples, known shapes with random noise, brute-force searches and degenerate points.

In the tables below, the last column says where to find each promise in the code. promises.stet lists most of them for each shape, and the calls in formfit.stet claim those lists.

### Proved of fits
These hold of the fit that a `fit_` call returns, and of the one that a `simplest_` call chooses.

| Proved | Where the proof stops | In the code |
|-|-|-|
| Each point, repeated or not, has exactly one deviation, in input order, and it's measured against the shape that's returned. | That it's finite is checked on every call. | `is_report_on` |
| `highest` and `lowest` are the worst points, or the first of those that tie, and `max_deviation()` is the largest deviation on either side. | | `is_report_on`, `max_deviation` |
| A chosen shape is an allowed one, and every deviation is within the tolerance. No simpler allowed shape has a fit from this package that meets the tolerance. If none is chosen, no allowed shape has. | A simpler shape might meet the tolerance if it were placed some other way. | `simplest_curve`, `simplest_surface` |
| For a circle or a cylinder, the coverage's `angle` is the shortest arc that holds all your points, to within 1e-12, as seen from the reported center or axis. | A point's own angle, and `fraction`, are only tested. | `has_coverage_of` |
| For an ellipse it's the same, but measured as if the ellipse were squeezed into a circle. | Finding each point's place on the ellipse is only tested. | `has_coverage_of` |
| For a sphere, that `angle` is a cap about the reported center that holds all your points, with one on its rim. | That it's the smallest such cap is only tested, so a sphere's flag rests on that test. | `has_coverage_of` |
| A radius is `:arc_too_short` exactly when that `angle` is under the limit. | A short arc of your part can go unflagged if the wrong shape fits it better. See [Limits on cylinders](#limits-on-cylinders). | `flags_short_arcs` |
| A `:pinned` radius has a reported uncertainty within the limit. | The uncertainty itself is only tested. | `is_pinned_only_if_precise` |
| Points that are too flat never get a `:pinned` radius, and its uncertainty is infinite unless it's `:arc_too_short`. For an ellipse, that's with ten different points or fewer and no `point_noise`. | Measuring their length and depth is only tested. So is that the other uncertainties are infinite too, and that deeper points are pinned. | `is_never_pinned_if_flat` |
| Points whose width is under a thousandth of their length never get a plane, a sphere or a cylinder. | Measuring those is only tested. So is the reason for the refusal, and that wider points get a fit. | `is_wider_than_a_line` |
| An ellipse is closed: its semi-axes are finite and positive, and the major is at least the minor. | They're clamped to between 1e-150 and 1e150, which is proved to change nothing if the points spread from 1e-30 to 1e50. That the center is finite is checked on every call. | `is_closed`, on the type `Ellipse` |
| An ellipse's `major_axis` has an infinite uncertainty unless its semi-axes differ by more than the sum of theirs. | That it has a bound when they do is only tested, and so are their uncertainties. | `are_told_apart`, on the type `Ellipse` |
| A hint only picks among the cylinders that were found to fit about equally well. | Only the picking is proved. Finding those cylinders, which of them the hint rules out, and that you get the best of the rest are only tested. | `left_by_hint` |

Uncertainties are only tested: that they follow `point_noise`, that they hold 19 times in 20, and that they reach every cylinder that fits about equally well and that a hint doesn't rule out. So are the flags on an ellipse's sharp tips and on a bend of less than 3 times the noise, and the infinite uncertainty of a narrow plane's normal.

### Proved of zones and gauges
These hold of the zones and gauges that are returned, and of the zone that's chosen.

| Proved | Where the proof stops | In the code |
|-|-|-|
| Each point has exactly one deviation from the shape, in input order, and `highest` and `lowest` are as for a fit. | | `holds`, `is_report_on` |
| A zone's `width` is twice its largest deviation, so every point lies within it. | That the shape is midway, to within rounding, is only tested. | `holds` |
| A zone is no wider than the least-squares form error, or else it has the least-squares center, axis or direction. | That it's then no wider beyond rounding is only tested. | `is_no_wider_than_the_fit` |
| No point has a negative deviation from a plug, or a positive one from a ring, and one point touches each. | That the points hem a gauge in, and the limit on its tilt, are only tested. | `touches_from_one_side` |
| A cylinder's `:pinned` ring is never smaller in radius than the least-squares cylinder, nor its plug larger, by more than the least-squares form error, beyond rounding. | That's checked on every call, and any other is refused. Rounding is 1e-14 of the sum of the fit's radius, its length and its center's largest coordinate. That a perfect part is never refused for it is only tested. | `is_true_to_size` |
| A round shape's coverage is about its own center or axis. | It's proved as far as a fit's is. | `has_coverage_of` |
| A radius is `:pinned` exactly when the least-squares radius is and its own coverage isn't under `min_arc`, so points that are too flat never pin one. | | `flags_follow_the_fit` |
| From a `_zone`, `_plug` or `_ring` call, `least_squares` is just what the `fit_` call returns. | That the refusals are the same is only tested. | Each of those calls |
| A shape that's chosen by zone is an allowed one, and every deviation is within the tolerance. No simpler allowed shape has a zone from this package, or for an ellipse a fit, that meets the tolerance. If none is chosen, no allowed shape has. | That it tries the same zone as the shape's own call gives is only tested. | `simplest_curve_by_zone`, `simplest_surface_by_zone` |

That no small shift or tilt gives a narrower zone, a larger plug or a smaller ring is only tested.

### Proved of diameters
These hold of `diameter`, rounding included, and are stated in report/probe.stet. A diameter is still only as right as the radius that it comes from.

| Proved | Where the proof stops |
|-|-|
| Every diameter is finite and greater than zero. | That's checked on every call, and any other is refused. |
| A larger ball never makes a bore smaller, or a shaft larger. | It compares two balls that both give a diameter. |
| A pinned radius and a valid ball give twice the radius, plus the ball inside or minus it outside, whenever that's finite and greater than zero. A flagged radius never gives a diameter. | That it takes the radius and the flag from the right part of what you pass, and finds none in a line, a plane or an ellipse, is only tested. |
| A ball that's negative, infinite or NaN is always refused. | That you're told the right reason for a refusal, with a bad ball before any other, is only proved of an inner function. Passing the reason on to you is tested. |
