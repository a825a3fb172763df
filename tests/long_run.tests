import ./plain
import ./samples { Sample, expect_near }
import ./studies { Study }

test "long-run results are the plain version's, or withheld" (drawn: Study, is_growing: Bool) {
  study = drawn.each_kind()
  columns = study.columns_growing_if(is_growing)
  model = study.fit_to(columns)
  expected = study.plain_fit_to(columns)
  if model.lag > 0 and expected.growth_rate() >= 1.0 {
    expect model.long_run() fails :unstable(_)
    return
  }

  long_run = model.long_run()
  effects = expected.settled(plain.cholesky(expected.covariance()))
  means = expected.settled(plain.transposed([expected.weights[0]]))
  for to, series in model.order {
    if study.extras().is_empty() {
      expect_near(long_run.mean(series), means[to][0], tolerance: 1e-6)
    } else {
      expect long_run.mean(series) fails :no_single_level
    }

    for from, shock in model.order {
      expect_near(long_run.effect(shock, series), effects[to][from], tolerance: 1e-6)
    }
  }
}

test "the running total of a response approaches its long-run effect" {
  model = Sample { seed: 1, series_count: 3, lag: 2, extra_periods: 100 }.dataset().fit(2)
  (shock, series) = ("s{each(0..3)}", "s{each(0..3)}")
  total = model.cumulative_responses(200).path(shock, series)[199]
  expect_near(model.long_run().effect(shock, series), total)
}

test "forecasts approach the long-run means" {
  model = Sample { seed: 1, series_count: 3, lag: 2, extra_periods: 100 }.dataset().fit(2)
  series = "s{each(0..3)}"
  expect_near(model.forecast(200).path(series)[199].mean, model.long_run().mean(series))
}
