import autoregression { LagLimit, Rows }
import ./plain
import ./samples { Sample, dataset_of, expect_near, noise }

test "the equations are those of the plain version" (sample: Sample) {
  model = sample.dataset().fit(sample.lag)
  expected = plain.fit(sample.columns(), sample.lag, first: sample.lag)
  expect model.rows == Rows { first: sample.lag, count: expected.rows }
  for to, effect in model.order {
    expect_near(model.constant(effect), expected.weights[0][to])
    for from, cause in model.order {
      coefficients = model.coefficients(cause, effect)
      expect coefficients.size == sample.lag
      for back, value in coefficients { expect_near(value, expected.slopes(back + 1)[to][from]) }
    }
  }
}

test "the longest lag leaves a spare row for every series" {
  expect dataset_of([noise(1, 11), noise(2, 11)]).longest_lag() == 2
  dataset = dataset_of([noise(1, 12), noise(2, 12)])
  expect dataset.fit(3).rows.count == 9
  lag = each(4, 1 << 56)
  expect dataset.fit(lag) fails :lag_too_long(LagLimit { lag, longest: 3 })
}

test "a series that's the sum of two others is refused, even far from zero" {
  level = each(0.0, 1e9, -1e9)
  large = noise(1, 50).map(value => value + level)
  small = noise(2, 50)
  sum = List.filled_by(50, at => large[at] + small[at])
  expect dataset_of([large, sum, small]).fit(each(0, 2)) fails :redundant_series("s2")
}

test "a series is redundant once another explains about 13 of its digits" {
  periods = each(50, 2000)
  (first, other) = (noise(1, periods), noise(2, periods))
  apart = List.filled_by(periods, at => first[at] + 1e-11 * other[at])
  alike = List.filled_by(periods, at => first[at] + 1e-13 * other[at])
  expect dataset_of([first, apart]).fit(1) succeeds
  expect dataset_of([first, alike]).fit(1) fails :redundant_series("s1")
  expect dataset_of([first, alike]).compare_lags(1) fails :redundant_series("s1")
}

test "a series that follows exactly from the past is refused" {
  deliveries = noise(1, 50)
  var stock: List<F64> = [100.0]
  for at in 1..50 { stock.push(stock[at - 1] + deliveries[at - 1]) }
  expect dataset_of([deliveries, stock]).fit(1) fails :redundant_series("s1")
  expect dataset_of([List.filled_by(50, at => F64(at))]).fit(1) fails :redundant_series("s0")
}

test "a series that only changes outside the rows is refused" {
  expect dataset_of([[5.0] + List.filled(20, 1.0)]).fit(1) fails :redundant_series("s0")
}

test "series that are nearly alike, or flat for a long time, are still fitted" {
  first = noise(1, 600)
  other = noise(2, 600)
  expect dataset_of([first, List.filled_by(600, at => first[at] + 1e-8 * other[at])])
    .fit(2) succeeds

  late = List.filled(300, 7.0) + other[..300]
  actual = dataset_of([late]).fit(14).coefficients("s0", "s0")
  expected = plain.fit([late], 14, first: 14)
  for back, value in actual { expect_near(value, expected.slopes(back + 1)[0][0]) }
}

test "a coefficient is refused if it's too large, or of an unknown series" {
  model = dataset_of([noise(1, 30).map(x => x * 1e-300), noise(2, 30).map(x => x * 1e300)]).fit(1)
  expect model.coefficients("s0", "s1") fails :overflow
  expect model.coefficients("s0", "stock") fails :unknown_series("stock")
}

// The value before the last is the mean of the earlier ones, so the last has no say in the slope.
test "a wild last value doesn't spoil a slope that doesn't depend on it" {
  wild = each(1e3, 999_999_999.0, 1e11)
  values = List.filled_by(600, at => [0.0, 2.0, 1.0][at % 3]) + [wild]
  slope = dataset_of([values]).fit(1).coefficients("s0", "s0")[0]
  expect_near(slope, -0.5, tolerance: 1e-15 * wild)
}
