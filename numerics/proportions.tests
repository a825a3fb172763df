test "shares are in proportion to the parts, however large or small those are" {
  unit = each(5e-324, 1.0, F64(1).ldexp(1021))
  expect shares_of([unit, 0.0, 4.0 * unit, 3.0 * unit]) == [0.125, 0.0, 0.5, 0.375]
}

test "there are no shares of nothing, or of a part that isn't finite" {
  expect shares_of([]) is none
  expect shares_of([0.0, 0.0]) is none
  expect shares_of([1.0, each(F64.infinity(), F64.nan())]) is none
}
