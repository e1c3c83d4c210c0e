const five = BareRadius.pinned(5.0)

test "the ball is added inside, and taken off outside" {
  expect diameter(five, 2.0, :inside) == 12.0 and diameter(five, 2.0, :outside) == 8.0
  expect diameter(five, each(0.0, -0.0), each(Side.all)) == 10.0
}

test "a shaft can be as thin as you like, so long as something is left" {
  expect 0.0 < diameter(five, 10.0 - 2e-15, :outside) < 4e-15
  expect diameter(five, each(10.0, F64.max_value()), :outside) fails NoDiameter.no_part_left
  expect diameter(BareRadius.pinned(0.0), 0.0, each(Side.all)) fails NoDiameter.no_part_left
}

test "a diameter that isn't finite is refused" {
  expect diameter(five, F64.max_value(), :inside) == F64.max_value()
  expect diameter(BareRadius.pinned(1e300), F64.max_value(), :inside) fails NoDiameter.not_finite

  radius = BareRadius.pinned(each(1e308, F64.infinity(), 0.0 / 0.0))
  expect diameter(radius, 2.0, each(Side.all)) fails NoDiameter.not_finite
}
