import autoregression { Estimate, Forecast }
import ./samples { dataset_of, expect_near, growing }
import ./studies { Study, ahead }

test "the forecasts and their errors are those of the plain version" (drawn: Study) {
  study = drawn.each_kind()
  model = study.fit()
  forecast = model.forecast_with(ahead, study.plan().reversed())
  if study.inputs().is_empty() {
    unplanned = model.forecast(ahead)
    for series in model.order {
      expect unplanned.path(series) == forecast.path(series)
      for other in model.order {
        expect unplanned.covariance(series, other) == forecast.covariance(series, other)
      }
    }
  } else {
    expect model.forecast(ahead).path("s0") fails :missing_from_plan("x0")
  }

  expected = study.plain_fit()
  means = expected.forecast(study.columns(), ahead, study.extras())
  for period in 0..ahead {
    covariance = expected.error_covariance(period + 1)
    for i, series in forecast.order {
      estimate = forecast.path(series)[period]
      expect_near(estimate.mean, means[i][period])
      expect_near(estimate.standard_error, covariance[i][i].sqrt())
      for j, other in forecast.order {
        expect_near(forecast.covariance(series, other)[period], covariance[i][j])
      }
    }
  }
}

test "about 90% of outcomes fall in their 90% intervals" {
  var inside = 0
  for seed in 0..400 {
    values = growing(u64(seed), 203, 0.8)
    (low, high) = dataset_of([copy values[..200]]).fit(1).forecast(3).path("s0")[2].interval(0.9)
    if low <= values[202] <= high { inside += 1 }
  }

  expect 340 <= inside <= 375
}

test "an interval covers 95% by default" {
  (low, high) = Estimate { mean: 10.0, standard_error: 2.0 }.interval()
  expect low.is_near(6.08, 1e-3) and high.is_near(13.92, 1e-3)
}

test "only the numbers that overflow are refused" {
  huge = dataset_of([growing(1, 50, 0.5).map(value => value * 1e200)]).fit(1).forecast(3)
  expect huge.path("s0") succeeds
  expect huge.covariance("s0", "s0") fails :overflow

  unstable = dataset_of([growing(1, 100, 1.1)]).fit(1)
  expect unstable.forecast(0).path("s0").is_empty()
  expect unstable.forecast(100).path("s0") succeeds
  expect unstable.forecast(10_000).path("s0") fails :overflow
}

fn without_failing(make: fn() -> Forecast) -> Forecast { make() }

test "a forecast can be made where no failure is allowed" {
  model = dataset_of([growing(1, 30, 0.5)]).fit(2)
  expect without_failing(() => model.forecast(3)).path("s0").size == 3
}
