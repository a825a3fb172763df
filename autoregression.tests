test "series of any size are scaled to between -2 and 2" {
  (low, high) = each((0.0, 5e-324), (1e9, 1e9 + 1.0), (-1e300, 0.0), (-1.7e308, 1.7e308))
  dataset = Dataset([Series { name: "a", values: [low, high, high, low] }], ["a"])
  expect dataset.scaled[0].all(value => 0.5 <= value.abs() <= 2.0)
}
