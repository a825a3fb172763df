import autoregression { PredictionTest }
import ./plain
import ./samples { Sample, dataset_of, expect_near, growing, noise }
import ./studies { Study }

// Expects the F test of one series' equation, between fits that differ by `count` predictors.
fn expect_refit(actual: PredictionTest, full: plain.Fit, without: plain.Fit, to: Int, count: Int) {
  degrees = full.rows - full.weights.size
  expect actual.numerator_degrees == count and actual.denominator_degrees == degrees
  gain = (without.squares[to][to] - full.squares[to][to]) / F64(count)
  expect_near(actual.statistic, gain / full.covariance()[to][to])
  expect_near(actual.p_value, plain.f_tail(actual.statistic, count, degrees))
}

test "the statistic and p-value are those of refitting without the causes" (
  sample: Sample,
  is_cause: [Bool; 3],
) {
  model = sample.dataset().fit(sample.lag)
  columns = sample.columns()
  all = List.filled_by(columns.size, at => at)
  causes = all.filter(at => is_cause[at]).map(at => "s{at}")
  if causes.is_empty() or sample.lag == 0 {
    expect model.test_prediction(causes, "s0") fails :nothing_to_test
    return
  }

  full = plain.fit(columns, sample.lag, first: sample.lag)
  others = all.filter(at => not is_cause[at]).map(at => columns[at])
  without = plain.fit_on(others, columns, sample.lag, first: sample.lag)
  for to, effect in model.order {
    expect_refit(model.test_prediction(causes, effect), full, without, to, causes.size * sample.lag)
  }
}

// Returns the plain version's fit without `count` of the extra terms, from the one at `first` on.
fn fit_without(study: Study, first: Int, count: Int) -> plain.Fit {
  extras = study.extras()
  kept = extras[..first] + extras[first + count..]
  plain.fit(study.columns(), study.sample.lag, study.first_row(), kept)
}

test "each known term's test is that of refitting without it" (study: Study) {
  (model, full) = (study.fit(), study.plain_fit())
  size = model.order.size
  expect model.prediction_tests().size == if model.lag == 0 { 0 } else { size * (size - 1) }
  for to, effect in model.order {
    var first = 0
    if study.has_trend {
      expect_refit(model.test_trend(effect), full, fit_without(study, first, 1), to, count: 1)
      first += 1
    } else {
      expect model.test_trend(effect) fails :no_trend
    }

    if study.seasons is some(cycle) {
      count = cycle - 1
      expect_refit(model.test_seasons(effect), full, fit_without(study, first, count), to, count)
      first += count
    } else {
      expect model.test_seasons(effect) fails :no_seasons
    }

    names = study.inputs().map(input => input.name)
    if not names.is_empty() {
      (test, count) = (model.test_prediction(names, effect), study.extras().size - first)
      expect_refit(test, full, fit_without(study, first, count), to, count)
    }

    for input in study.inputs() {
      (test, count) = (model.test_prediction([input.name], effect), input.delay + 1)
      expect_refit(test, full, fit_without(study, first, count), to, count)
      first += count
    }
  }
}

test "a leader helps predict its follower, and not the other way around" {
  leader = growing(1, 300, 0.5)
  var follower = noise(2, 300)
  for at in 2..300 { follower[at] += 0.5 * leader[at - 2] }
  [forward, backward] = dataset_of([leader, follower]).fit(2).prediction_tests() else {
    panic("two series make two tests")
  }

  expect forward.causes == ["s0"] and forward.effect == "s1" and forward.p_value < 1e-10
  expect backward.causes == ["s1"] and backward.effect == "s0" and backward.p_value > 0.05
}

test "unrelated series pass a 10% test about 10% of the time" {
  var alarms = 0
  for seed in 0..500 {
    model = dataset_of([growing(u64(seed), 80, 0.5), growing(u64(seed + 500), 80, 0.3)]).fit(2)
    if model.test_prediction(["s0"], "s1").p_value < 0.1 { alarms += 1 }
  }

  expect 32 <= alarms <= 68
}

// Such a history leaves 2 degrees of freedom, of 7 rows. The tail of F(2, 2) is 1 / (1 + F).
test "a p-value on the shortest history counts the degrees of freedom, and not the rows" {
  test = dataset_of([noise(1, 9), noise(2, 9)]).fit(2).test_prediction(["s0"], "s1")
  expect test.numerator_degrees == 2 and test.denominator_degrees == 2
  expect_near(test.p_value, 1.0 / (1.0 + test.statistic), tolerance: 1e-13)
}

test "causes have to be known and distinct, and lag 0 has no tests" {
  dataset = dataset_of([noise(1, 30), noise(2, 30)])
  expect dataset.fit(1).test_prediction(["s0", "s0"], "s1") fails :repeated_name("s0")
  expect dataset.fit(1).test_prediction(["stock"], "s1") fails :unknown_series("stock")
  expect dataset.fit(0).prediction_tests().is_empty()
}
