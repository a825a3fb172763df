import ./plain
import ./samples { Sample, dataset_of, expect_near, growing, noise }

test "the statistic and p-value are those of refitting without the causes" (
  sample: Sample,
  is_cause: [Bool; 3],
) {
  model = sample.dataset().fit(sample.lag)
  columns = sample.columns()
  all = List.filled_by(columns.size, at => at)
  causes = all.filter(at => is_cause[at]).map(at => "s{at}")
  if causes.is_empty() or sample.lag == 0 {
    expect model.test_prediction(causes, "s0") fails :nothing_to_test
    return
  }

  full = plain.fit(columns, sample.lag, first: sample.lag)
  others = all.filter(at => not is_cause[at]).map(at => columns[at])
  without = plain.fit_on(others, columns, sample.lag, first: sample.lag)
  for to, effect in model.order {
    actual = model.test_prediction(causes, effect)
    expect actual.numerator_degrees == causes.size * sample.lag
    expect actual.denominator_degrees == full.rows - full.weights.size
    gain = (without.squares[to][to] - full.squares[to][to]) / F64(actual.numerator_degrees)
    statistic = gain / full.covariance()[to][to]
    expect_near(actual.statistic, statistic)
    expect_near(
      actual.p_value,
      plain.f_tail(actual.statistic, causes.size * sample.lag, full.rows - full.weights.size),
    )
  }
}

test "a leader helps predict its follower, and not the other way around" {
  leader = growing(1, 300, 0.5)
  var follower = noise(2, 300)
  for at in 2..300 { follower[at] += 0.5 * leader[at - 2] }
  [forward, backward] = dataset_of([leader, follower]).fit(2).prediction_tests() else {
    panic("two series make two tests")
  }

  expect forward.causes == ["s0"] and forward.effect == "s1" and forward.p_value < 1e-10
  expect backward.causes == ["s1"] and backward.effect == "s0" and backward.p_value > 0.05
}

test "unrelated series pass a 10% test about 10% of the time" {
  var alarms = 0
  for seed in 0..500 {
    model = dataset_of([growing(u64(seed), 80, 0.5), growing(u64(seed + 500), 80, 0.3)]).fit(2)
    if model.test_prediction(["s0"], "s1").p_value < 0.1 { alarms += 1 }
  }

  expect 32 <= alarms <= 68
}

// Such a history leaves 2 degrees of freedom, of 7 rows. The tail of F(2, 2) is 1 / (1 + F).
test "a p-value on the shortest history counts the degrees of freedom, and not the rows" {
  test = dataset_of([noise(1, 9), noise(2, 9)]).fit(2).test_prediction(["s0"], "s1")
  expect test.numerator_degrees == 2 and test.denominator_degrees == 2
  expect_near(test.p_value, 1.0 / (1.0 + test.statistic), tolerance: 1e-13)
}

test "causes have to be known and distinct, and lag 0 has no tests" {
  dataset = dataset_of([noise(1, 30), noise(2, 30)])
  expect dataset.fit(1).test_prediction(["s0", "s0"], "s1") fails :repeated_name("s0")
  expect dataset.fit(1).test_prediction(["stock"], "s1") fails :unknown_series("stock")
  expect dataset.fit(0).prediction_tests().is_empty()
}
