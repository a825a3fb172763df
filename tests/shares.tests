import ./plain
import ./samples { dataset_of, expect_near, growing, noise }
import ./studies { Study }

test "the shares are those of the plain version, and add up to 1" (drawn: Study) {
  study = drawn.each_kind()
  model = study.fit()
  shares = model.error_shares(6)
  expected = study.plain_fit()
  responses = expected.responses(6)
  for period in 0..6 {
    covariance = expected.error_covariance(period + 1)
    for to, series in model.order {
      parts = model.order.map(shock => shares.path(shock, series)[period])
      expect_near(parts.sum(), 1.0, tolerance: 1e-14)
      for from, part in parts {
        caused = plain.total(period + 1, at => responses[at][to][from].powi(2))
        expect 0.0 <= part <= 1.0
        expect_near(part, caused / covariance[to][to])
      }
    }
  }
}

test "one period ahead, the first series' error is all its own" {
  shares = dataset_of([noise(1, 50), noise(2, 50)]).fit(1).error_shares(1)
  expect shares.path(shock: "s0", series: "s0") == [1.0]
  expect shares.path(shock: "s1", series: "s0") == [0.0]
}

test "shares don't depend on units, even those whose squares overflow" {
  unit = each(1e-200, 1e200)
  (a, b) = (growing(1, 100, 0.5), growing(2, 100, 0.7))
  expected = dataset_of([a, b]).fit(2).error_shares(5).path("s0", "s1")
  actual = dataset_of([a, b.map(value => value * unit)]).fit(2).error_shares(5).path("s0", "s1")
  for period, share in actual { expect_near(share, expected[period]) }
}

test "shares of an error that overflows are refused" {
  model = dataset_of([growing(1, 100, 1.1), noise(2, 100)]).fit(1)
  expect model.error_shares(100) succeeds
  expect model.error_shares(5000) fails :overflow
}
