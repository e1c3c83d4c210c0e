# Notes

## Open questions about the spec
None.

## Rules that must always hold
1. Every point that I give, repeated or not, gets exactly one deviation, in my order, and it's the signed perpendicular distance from the shape that I'm told about.
2. The worst points that I'm shown really are the worst on each side.
3. The shape that's chosen is one that I allowed, it meets my tolerance, and no simpler one that I allowed does. If none does, none is chosen.
4. A radius from an arc that's too short to pin it down never reaches me unflagged. The exception is rough, short arcs that are close together, which can still pin a cylinder across the bore.
5. If I ask for an ellipse, I never get some other curve.
6. A least-squares fit is the one with the least sum of squared perpendicular distances from my different points, wherever my part lies and whatever my units are. Only my own `axis_hint` can pick a cylinder that's slightly worse. On very rough points the search can miss it, at the rates in README.md.
7. The true dimension is within the stated uncertainty about 19 times in 20. One exception is the semi-axes of an ellipse that's nearly round, or probed in a few clusters. They hold less often, and aren't flagged or widened for that. The other is an ellipse whose tips have a radius (the semi-minor axis squared, over the semi-major) of under 3 times the points' noise. Both its semi-axes are `:too_uncertain`, unless the arc is too short, and aren't widened.
8. When several cylinders fit my points about equally well, the stated uncertainties reach them all, unless my hint rules some out. The exception, here and in rule 9, is thousands of unrounded points with no noise given, which can get just one.
9. A hint picks among those cylinders, and never overrules points that settle the matter.
10. Giving a reading again never changes the shape that I'm told about, or how sure it is.
11. I'm never told which way a part is oval unless its semi-axes can be told apart.
12. Every point lies within the zone that I'm told, and that's never wider than the least-squares form error, beyond rounding.
13. No point lies inside the plug or outside the ring.
14. Choosing by zone gives the simplest allowed shape that meets my tolerance, or none if none does.
15. Points get a zone whenever they get a least-squares fit, and otherwise the same refusal. They only get a gauge if they also hem that fit in.
16. A zone or a gauge states no uncertainty. Its radius is flagged whenever the least-squares radius is, and also if the points span too short an arc about its own center or axis.
17. No small shift or tilt improves a zone or a gauge, beyond rounding, and the same points always get the same one.
18. A cylinder's zone or gauge is sought about the least-squares axis, and never jumps to one that lies across the bore. It only ever slides there, as a zone or a flagged ring can on a part that's short beside its form error.
19. A ring that would tip more than 45° from the least-squares axis is refused with `:tips_over`. But if the least-squares radius is flagged, I get the tipped ring, flagged too.
20. A single ring of points doesn't hem a cylinder in, and nor does one with only an arc of under 180° above it.
21. A diameter is twice the radius, plus the ball's diameter if I probed inside, or minus it if I probed outside. The side has no default.
22. Every diameter that I'm given is finite and greater than zero, and comes from a radius that isn't flagged. Otherwise I get a refusal that says why.
23. A larger ball never makes a bore smaller, or a shaft larger.
24. A ball that's negative, infinite or not a number is bad input, and that's reported before any other reason for having no diameter.
25. Points that are too flat never give me a pinned radius or a diameter, whatever uncertainty I allow. They're too flat if their depth is less than their length times a tenth of the shortest arc that my options allow, in radians. Those are their extents where they spread least and most, and for a cylinder, across its reported axis. The radius is then `:too_uncertain` and all the shape's uncertainties are infinite, unless it's `:arc_too_short`, which keeps its numbers. An ellipse uses its own shortest arc, and has this rule only with ten different points or fewer and no noise given.
26. A cylinder's unflagged ring is never smaller in radius, nor its plug larger, than the least-squares cylinder by more than the form error, beyond rounding. Where the least-squares radius is pinned, such a ring is refused with `:tips_over`, and such a plug with `:slips_out`. Rounding alone never refuses one.
27. Points along one line never give me a surface. A plane, a sphere and a cylinder all fail with `:collinear` if the points' width is under a thousandth of their length, as a plane measures those. On wider points, a plane's normal has an infinite uncertainty if they stand off their best line, in root mean square, by less than 3 times their noise.

## Other rules
- Unless I choose by zone, the tolerance applies to each side of the least-squares fit. So a shape can be passed over although some other placing of it would have passed.
- Too few different points fail with `:too_few_points`. But if they're all in one place, and the list with its repeats is long enough for the shape, they fail with `:coincident`.
- With just the different points that a shape needs (2 for a line, 3 for a circle or a plane, 4 for a sphere, 5 for an ellipse or a cylinder), uncertainties are infinite unless `point_noise` is given.
- A radius is also `:too_uncertain` if the points stand off their best line or plane by less than 3 times their noise. That covers a single ring fitted as a cylinder, and a thin shape that wraps around the noise of a straight edge.
- A flagged shape can still be chosen, since it meets the tolerance. So a rough straight edge can come back as a thin, flagged ellipse, unless ellipses aren't allowed.
- With no noise given, two rings of four that are more than about 15 diameters apart also suit a cylinder that lies across the bore, even if they're staggered. So the radius is flagged unless there's a hint, and a hint across the bore picks that cylinder.
- Another cylinder fits about equally well if its sum of squares is at most 1.5 times the best one's, plus the square of 5 times a point's 95% error. If its own uncertainty has no bound, it's reached and no more.
- Points that lie exactly on both a plane and a cylinder, as a perfect ring does, get the cylinder, flagged, unless there are thousands of them. If the plane is better by more than rounding, the fit fails with `:no_curvature`.
- A hint only rules out a cylinder whose axis is over 0.2 radians farther from it than another's. You get the best fit of those that it leaves.
- If a parabola fits about as well as the best ellipse, all the ellipse's uncertainties are infinite. Its semi-major axis stops at about 100,000 times the points' spread.
- A circle, sphere or cylinder whose radius would be over about 67 million times the points' spread fails with `:no_curvature`.
- Besides rule 27, points count as `:coincident`, `:collinear` or `:coplanar` when they're so to within the rounding of their largest coordinate. They're also `:coincident` if they spread less than 1e-100.
- A direction points so that its largest component is positive, or the first of those that are within a millionth of the largest. That sets the sign of a line's or a plane's deviations, whatever the points' order.
- Of several worst points that tie, the first is named.
- Deviations include rounding, so even perfect points may not meet a tolerance of 0.
- With no shape allowed, nothing is chosen, and the points and options aren't looked at.
- A zone's or a gauge's direction gets its sign by the same rule, from its own components. So near a diagonal it can point the opposite way from the least-squares one.
- A zone's width is twice its largest deviation, so that every point is within it even after rounding.
- A round zone that would be narrowest when flat gets a radius of about 67 million times the points' spread. Its width is then only right to about 1e-7 of that spread.
- A zone's or a gauge's radius is `:arc_too_short` if its own arc or the least-squares one is too short, even if the least-squares radius is just `:too_uncertain`.
- Points only hem a shape in if they do so by more than rounding, or 1e-9 radians. So exactly half a circle has no gauges.
- Besides rule 26, a plug has slipped out if it grows to twice the distance of the farthest point from the least-squares center or axis, or swings over 45° from that axis.
- If a radius is flagged and the ball also leaves no part, the diameter is refused for the flag.
- A ball of -0 is a ball of 0.
