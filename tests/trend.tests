import autoregression { Shortfall }
import ./samples { dataset_of, expect_near, growing }

test "a trend takes one more row, and can only be read if it was asked for" {
  expect dataset_of([[1.0, 2.0]], trend: true) fails :too_few_periods(Shortfall {
    periods: 2,
    needed: 3,
  })

  expect_near(dataset_of([[1.0, 2.0, 4.0]], trend: true).fit(0).trend("s0"), 1.5)
  expect dataset_of([[1.0, 2.0, 4.0]]).fit(0).trend("s0") fails :no_trend
}

// The second series is the first plus a steep trend, and has noise of its own only in the tenth
// digit. Taking those away changes nothing about the first series.
test "a trend that nearly explains a series doesn't spoil the forecasts, or the roots" {
  (a, b) = (growing(1, 200, 0.9), growing(2, 200, 0.5))
  mixed = List.filled_by(200, at => a[at] + F64(at) / 8.0 + 1e-9 * b[at])
  actual = dataset_of([a, mixed], trend: true).fit(3)
  expected = dataset_of([a, b], trend: true).fit(3)
  for period, estimate in actual.forecast(9).path("s0") {
    expect_near(estimate.mean, expected.forecast(9).path("s0")[period].mean, 1e-4)
  }

  expect actual.root_moduli[0].is_near(expected.root_moduli[0], actual.root_error)
  expect_near(actual.long_run().effect("s0", "s0"), expected.long_run().effect("s0", "s0"), 1e-4)
}
