// The kinds of shape, with the simplest first. `parameters` is how many numbers it takes to fix
// one, and so how many different points it needs.

pub table CurveKind | parameters: Int {
  line              | 2
  circle            | 3
  ellipse           | 5
}

pub table SurfaceKind | parameters: Int {
  plane               | 3
  sphere              | 4
  cylinder            | 5
}
