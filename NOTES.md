# Notes

## Open questions about the spec
- **What does it mean to meet the tolerance?** Here, no point is farther than the tolerance from the shape's least-squares fit, on either side. A drawing's form tolerance is instead the width of the narrowest zone that holds the points. That fit isn't made, so a shape can be passed over although some other placing of it would have passed.
- **How short is too short an arc?** The spec gives no number. Here it's under 30°, or 90° for an ellipse, and a radius is also flagged if it's uncertain by more than 5%. The caller can change all three.
- **Are lines, circles and ellipses wanted in space?** Here they're fitted to 2D points, since a distance from a curve in space has no sign. A ring that was probed in 3D is first flattened onto its plane.

## Rules that must always hold
1. Every point that I give gets exactly one deviation, in my order, and it's the signed perpendicular distance from the shape that I'm told about.
2. The worst points that I'm shown really are the worst on each side.
3. The shape that's chosen is one that I allowed, it meets my tolerance, and no simpler one that I allowed does. If none does, none is chosen.
4. A radius from an arc that's too short to pin it down never reaches me unflagged.
5. If I ask for an ellipse, I never get some other curve.
6. The fit is the one with the least sum of squared perpendicular distances, wherever my part lies and whatever my units are. Only my own `axis_hint` can pick a cylinder that's slightly worse.
7. The true dimension is within the stated uncertainty about 19 times in 20.
