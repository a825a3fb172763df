test "normal intervals agree with mpmath" {
  expect normal_half_width(0.5).is_near(0.67448975019608174, 1e-14)
  expect normal_half_width(0.95).is_near(1.9599639845400539, 1e-14)
  expect normal_half_width(0.999999).is_near(4.8916384756929318, 1e-14)
  expect 8.0 < normal_half_width(F64(1).nextafter(0.0)) < 8.5
}

test "F tails agree with mpmath, however small they are" {
  (statistic, numerator, denominator, expected) = each(
    (0.0, 3, 9, 1.0),
    (1e-9, 2, 30, 0.999999999),
    (0.3, 3, 7, 0.824658633899361),
    (1.0, 1, 1, 0.5),
    (1.1, 200, 300, 0.2271263288770807),
    (4.96, 1, 10, 0.05008765056646819),
    (2.5, 4, 100, 0.04723923891359446),
    (3.0, 12, 1_000_000, 0.0003240495717173713),
    (1e12, 1, 1, 6.366197723673691e-7),
    (80.0, 6, 400, 1.995719027653941e-65),
  )

  expect f_tail(statistic, numerator, denominator).is_near(expected, 1e-8 * expected)
}

test "the two tails of an F distribution add up to 1" (hundredths: u16, top: u8, bottom: u16) {
  statistic = (F64(hundredths) + 1.0) / 100.0
  (numerator, denominator) = (Int(top) + 1, Int(bottom) + 1)
  above = f_tail(statistic, numerator, denominator)
  expect 0.0 <= above <= 1.0
  expect (above + f_tail(1.0 / statistic, denominator, numerator)).is_near(1.0, 1e-9)
}

test "extreme statistics and sizes give a probability" {
  statistic = each(0.0, 5e-324, 0.99, 1.0, 1.01, 3.0, F64.max_value())
  expect 0.0 <= f_tail(statistic, each(1, 2, 10_000), each(1, 2, 100_000_000)) <= 1.0
}
