# Notes

## Open questions about the spec
None.

## Rules that must always hold
README.md explains the words, and gives the figures for each rule and exception.

### Every result
1. Every point that I give, repeated or not, gets exactly one deviation, in my order, and it's the signed perpendicular distance from the shape that I'm told about. The worst points that I'm shown really are the worst on each side.
2. Giving a reading again never changes the shape that I'm told about, or how sure it is.
3. The shape that's chosen, by least squares or by zone, is one that I allowed, it meets my tolerance, and no simpler one that I allowed does. If none does, none is chosen.
4. A radius from an arc that's too short, or from points that are too flat, never reaches me unflagged, whatever uncertainty I allow.
   - Flat points also make all the shape's uncertainties infinite, unless the arc is too short as well.
   - A zone or a gauge states no uncertainty. Its radius is flagged whenever the least-squares radius is, and also if the points span too short an arc about its own center or axis.
   - There are two exceptions. Rough, short arcs that are close together can still pin a cylinder across the bore. And flat points only count against an ellipse if there are ten different ones or fewer, with no noise given.
5. Points along one line never give me a surface. On points whose width may be just their noise, a plane's normal has an infinite uncertainty.

### Fits
6. A least-squares fit is the one with the least sum of squared perpendicular distances from my different points, wherever my part lies and whatever my units are. Only my own `axis_hint` can pick a cylinder that's slightly worse. On very rough points the search can miss it.
7. The true dimension is within the stated uncertainty about 19 times in 20. The exceptions are the semi-axes of an ellipse that's nearly round, that's probed in a few clusters, or that's flagged for its sharp tips.
8. When several cylinders fit my points about equally well, the stated uncertainties reach all that my hint doesn't rule out. A hint only picks among those, and never overrules points that settle the matter. The exception is thousands of unrounded points with no noise given, which can get just one cylinder.
9. If I ask for an ellipse, I never get some other curve, and I'm never told which way it's oval unless its semi-axes can be told apart.

### Zones and gauges
10. Every point lies within the zone that I'm told, and that's never wider than the least-squares form error, beyond rounding. No point lies inside the plug or outside the ring.
11. Points get a zone whenever they get a least-squares fit, and otherwise the same refusal. They only get a gauge if they also hem that fit in. A single ring of points doesn't hem a cylinder in, and nor does one with only an arc of under 180° above it.
12. No small shift or tilt improves a zone or a gauge, beyond rounding, and the same points always get the same one.
13. A cylinder's zone or gauge can only tilt so far.
    - It's sought about the least-squares axis, and never jumps to one that lies across the bore. It only ever slides there, as a zone or a flagged ring can on a part that's short beside its form error.
    - If the least-squares radius is pinned, a gauge is refused when it would tilt more than 45° from that axis, or when a ring would be smaller in radius, or a plug larger, by more than the form error. Rounding alone never refuses one.
    - If that radius is flagged, I get the gauge, flagged too, except for a plug that would tilt more than 45°.

### Diameters
14. A diameter is twice the radius, plus the ball's diameter if I probed inside, or minus it if I probed outside. The side has no default. A larger ball never makes a bore smaller, or a shaft larger.
15. Every diameter that I'm given is finite and greater than zero, and comes from a radius that isn't flagged. Otherwise I get a refusal that says why. A ball that's negative, infinite or not a number is reported before any other reason.

## Other rules
### Refusals
- A bad tolerance is reported first, then a bad option, then a bad point, and then too few points. But with no shape allowed, nothing is chosen, and the points and options aren't looked at.
- Too few different points fail with `:too_few_points`. But if they're all in one place, and the list with its repeats is long enough for the shape, they fail with `:coincident`.
- Points count as `:coincident`, `:collinear` or `:coplanar` when they're so to within the rounding of their largest coordinate. They're also `:coincident` if they spread less than 1e-100.
- A circle, sphere or cylinder whose radius would be over about 67 million times the points' spread fails with `:no_curvature`.
- Points that lie exactly on both a plane and a cylinder get the cylinder, flagged, unless there are thousands of them. If the plane is better by more than rounding, the fit fails with `:no_curvature`.

### Fits and choices
- A flagged shape can still be chosen, since it meets the tolerance. So a rough straight edge can come back as a thin, flagged ellipse, unless ellipses aren't allowed.
- Deviations include rounding, so even perfect points may not meet a tolerance of 0.
- A direction points so that its largest component is positive, or the first of those that are within a millionth of the largest. That sets the sign of a line's or a plane's deviations, whatever the points' order. A zone or a gauge goes by its own components, so near a diagonal it can point the opposite way from the least-squares fit.
- If a parabola fits about as well as the best ellipse, all the ellipse's uncertainties are infinite. Its semi-major axis stops at about 100,000 times the points' spread.

### Rival cylinders
- Another cylinder fits about equally well if its sum of squares is at most 1.5 times the best one's, plus the square of 5 times a point's 95% error. If its own uncertainty has no bound, it's reached and no more.
- A hint only rules out a cylinder whose axis is over 0.2 radians farther from it than another's. I get the best fit of those that it leaves.
- With no noise given, two rings of four that are more than about 15 diameters apart also suit a cylinder that lies across the bore, even if they're staggered. So the radius is flagged unless there's a hint, and a hint across the bore picks that cylinder.

### Zones, gauges and diameters
- A round zone that would be narrowest when flat gets a radius of about 67 million times the points' spread. Its width is then only right to about 1e-7 of that spread.
- A zone's or a gauge's radius is `:arc_too_short` if its own arc or the least-squares one is too short, even if the least-squares radius is just `:too_uncertain`.
- Points only hem a shape in if they do so by more than rounding, or 1e-9 radians. So exactly half a circle has no gauges.
- Any plug has slipped out if it grows to twice the distance of the farthest point from the least-squares center or axis.
- If a radius is flagged and the ball also leaves no part, the diameter is refused for the flag.
- A ball of -0 is a ball of 0.
