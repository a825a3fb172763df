// Studies with known terms give the answers of the plain version.
import autoregression { PredictionTest, Rows }
import ./plain
import ./samples { expect_near }
import ./studies { Study, ahead }

test "with known terms, the equations are those of the plain version" (study: Study) {
  lag = study.sample.lag
  model = study.dataset().fit(lag)
  expected = study.plain_fit(lag)
  expect model.rows == Rows { first: study.first_row(), count: expected.rows }
  for to, effect in model.order {
    expect_near(model.constant(effect), expected.weights[0][to])
    for from, cause in model.order {
      for back, value in model.coefficients(cause, effect) {
        expect_near(value, expected.slopes(back + 1)[to][from])
      }
    }

    var weights = List<F64>()
    if study.has_trend { weights.push(model.trend(effect)) }
    if study.seasons is not none { weights.extend(model.season_offsets(effect)[1..]) }
    for input in study.inputs() { weights.extend(model.input_coefficients(input.name, effect)) }
    expect weights.size == study.extras().size
    for at, weight in expected.extra_weights(to) { expect_near(weights[at], weight) }
  }
}

test "with known terms, each score is that of a separate fit on the common rows" (study: Study) {
  comparison = study.dataset().compare_lags(study.sample.lag)
  first = study.first_row()
  expect comparison.rows == Rows { first, count: study.periods() - first }
  for lag, candidate in comparison.candidates {
    expected = study.plain_fit(lag)
    rows = F64(expected.rows)
    expect_near(candidate.aic, expected.score(penalty: 2.0))
    expect_near(candidate.bic, expected.score(penalty: rows.ln()))
    expect_near(candidate.hannan_quinn, expected.score(penalty: 2.0 * rows.ln().ln()))
  }
}

test "with known terms, the forecasts are those of the plain version" (study: Study) {
  model = study.fit()
  forecast = model.forecast_with(ahead, study.plan().reversed())
  if study.inputs().is_empty() {
    expect model.forecast(ahead).path("s0") == forecast.path("s0")
  } else {
    expect model.forecast(ahead).path("s0") fails :missing_from_plan("x0")
  }

  expected = study.plain_fit(study.sample.lag)
  means = expected.forecast(study.columns(), ahead, study.extras())
  for period in 0..ahead {
    covariance = expected.error_covariance(period + 1)
    for i, series in forecast.order {
      estimate = forecast.path(series)[period]
      expect_near(estimate.mean, means[i][period])
      expect_near(estimate.standard_error, covariance[i][i].sqrt())
    }
  }
}

test "with known terms, the responses and shares are those of the plain version" (study: Study) {
  model = study.fit()
  expected = study.plain_fit(study.sample.lag)
  responses = expected.responses(4)
  covariance = expected.error_covariance(4)
  for from, shock in model.order {
    for to, series in model.order {
      path = model.responses(4).path(shock, series)
      expect to >= from or path[0] == 0.0
      for period, move in path { expect_near(move, responses[period][to][from]) }
      caused = plain.total(4, at => responses[at][to][from].powi(2))
      expect_near(model.error_shares(4).path(shock, series)[3], caused / covariance[to][to])
    }
  }
}

test "with known terms, the roots and long-run effects are the plain version's" (
  study: Study,
  is_growing: Bool,
) {
  var columns = study.columns()
  if is_growing {
    for at, edit value in columns[0] { value += F64(1000).pow(F64(at) / F64(study.periods())) }
  }

  model = study.fit_to(columns)
  expected = plain.fit(columns, model.lag, study.first_row(), study.extras())
  expect 0.0 <= model.root_error < 1e-9
  if model.lag > 0 {
    expect_near(model.root_moduli[0], expected.growth_rate(), tolerance: 1e-7)
    if expected.growth_rate() >= 1.0 {
      expect model.long_run() fails :unstable(_)
      return
    }
  }

  long_run = model.long_run()
  effects = expected.settled(plain.cholesky(expected.covariance()))
  for to, series in model.order {
    if not study.extras().is_empty() { expect long_run.mean(series) fails :no_single_level }
    for from, shock in model.order {
      expect_near(long_run.effect(shock, series), effects[to][from], tolerance: 1e-6)
    }
  }
}

// Expects the test of refitting without `count` of the extra terms, from the one at `first` on.
fn expect_refit(study: Study, actual: PredictionTest, to: Int, first: Int, count: Int) {
  extras = study.extras()
  full = study.plain_fit(study.sample.lag)
  kept = extras[..first] + extras[first + count..]
  without = plain.fit(study.columns(), study.sample.lag, study.first_row(), kept)
  degrees = full.rows - full.weights.size
  expect actual.numerator_degrees == count and actual.denominator_degrees == degrees
  gain = (without.squares[to][to] - full.squares[to][to]) / F64(count)
  expect_near(actual.statistic, gain / full.covariance()[to][to])
  expect_near(actual.p_value, plain.f_tail(actual.statistic, count, degrees))
}

test "each known term's test is that of refitting without it" (study: Study) {
  model = study.fit()
  count = model.order.size
  expect model.prediction_tests().size == if model.lag == 0 { 0 } else { count * (count - 1) }
  for to, effect in model.order {
    var first = 0
    if study.has_trend {
      expect_refit(study, model.test_trend(effect), to, first, count: 1)
      first += 1
    } else {
      expect model.test_trend(effect) fails :no_trend
    }

    if study.seasons is some(cycle) {
      expect_refit(study, model.test_seasons(effect), to, first, count: cycle - 1)
      first += cycle - 1
    } else {
      expect model.test_seasons(effect) fails :no_seasons
    }

    names = study.inputs().map(input => input.name)
    if not names.is_empty() {
      expect_refit(
        study,
        model.test_prediction(names, effect),
        to,
        first,
        count: study.extras().size - first,
      )
    }

    for input in study.inputs() {
      expect_refit(
        study,
        model.test_prediction([input.name], effect),
        to,
        first,
        count: input.delay + 1,
      )
      first += input.delay + 1
    }
  }
}

test "an input's effects are those of its weights, passed through the plain version" (
  study: Study,
) {
  model = study.fit()
  expected = study.plain_fit(model.lag)
  count = model.order.size
  multipliers = expected.multipliers(8)
  var first = study.extras().size - study.inputs().sum(input => input.delay + 1)
  for input in study.inputs() {
    // This has a row for each series, and a column for each delay.
    weights = plain.matrix(
      count,
      input.delay + 1,
      (series, delay) => expected.extra_weights(series)[first + delay],
    )
    first += input.delay + 1
    for to, series in model.order {
      moves = List.filled_by(8, period => plain.total(min(period, input.delay) + 1, delay => {
        plain.product(multipliers[period - delay], weights)[to][delay]
      }))

      path = model.input_response(input.name, series, 8)
      totals = model.cumulative_input_response(input.name, series, 8)
      for period, move in moves {
        expect_near(path[period], move)
        expect_near(totals[period], moves[..=period].sum())
      }

      if model.is_stable() {
        total = expected.settled(weights)[to].sum()
        expect_near(model.long_run().input_effect(input.name, series), total, tolerance: 1e-6)
      }
    }
  }
}

test "the longest lag is the last with a row for each coefficient and each series" (study: Study) {
  dataset = study.dataset()
  count = dataset.order.size
  delay = study.inputs().map(input => input.delay).max() else 0
  longest = dataset.longest_lag()
  for lag in [longest, longest + 1] {
    coefficients = 1 + study.extras().size + lag * count
    expect (study.periods() - max(lag, delay) >= coefficients + count) == (lag == longest)
  }

  expect dataset.fit(longest + 1) fails :lag_too_long(_)
}
