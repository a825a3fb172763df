import autoregression { Criterion, Rows }
import ./plain
import ./samples { dataset_of, expect_near, noise }
import ./studies { Study }

test "each score is that of a separate fit on the common rows" (drawn: Study) {
  study = drawn.each_kind()
  comparison = study.dataset().compare_lags(max_lag: study.sample.lag)
  first = study.first_row()
  expect comparison.rows == Rows { first, count: study.periods() - first }
  expect comparison.candidates.size == study.sample.lag + 1
  for lag, candidate in comparison.candidates {
    expected = plain.fit(study.columns(), lag, first, study.extras())
    rows = F64(expected.rows)
    expect candidate.lag == lag
    expect_near(candidate.aic, expected.score(penalty: 2.0))
    expect_near(candidate.bic, expected.score(penalty: rows.ln()))
    expect_near(candidate.hannan_quinn, expected.score(penalty: 2.0 * rows.ln().ln()))
    expect candidate.score(:aic) == candidate.aic and candidate.score(:bic) == candidate.bic
    expect candidate.score(:hannan_quinn) == candidate.hannan_quinn
  }
}

// On rows of its own, every lag but the longest would be charged for failing to predict the spike.
test "a spike before the common rows doesn't count against the shorter lags" {
  calm = noise(1, 100)
  var spiked = copy calm
  spiked[2] = 1000.0
  before = dataset_of([calm]).compare_lags(6).candidates
  after = dataset_of([spiked]).compare_lags(6).candidates
  for lag in 0..=3 { expect_near(after[lag].aic, before[lag].aic) }
}

test "the true lag is found" {
  lag = each(1, 3)
  leader = noise(1, 1000)
  var follower = noise(2, 1000)
  for at in lag..1000 { follower[at] += 0.6 * leader[at - lag] }
  expect dataset_of([leader, follower]).compare_lags(6).best(each(Criterion.all)) == lag
}

test "series with no memory get lag 0" {
  expect dataset_of([noise(1, 500), noise(2, 500)]).compare_lags(6).best() == 0
}

test "lags are compared up to the longest, and no further" {
  dataset = dataset_of([[1.0, 2.0]])
  expect dataset.compare_lags(0).best() == 0
  expect dataset.compare_lags(1) fails :lag_too_long(_)
}
