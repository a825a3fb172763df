// Studies with known terms give the answers of the plain version.
import autoregression { PredictionTest }
import ./plain
import ./samples { expect_near }
import ./studies { Study }

test "with known terms, the roots and long-run effects are the plain version's" (
  study: Study,
  is_growing: Bool,
) {
  var columns = study.columns()
  if is_growing {
    for at, edit value in columns[0] { value += F64(1000).pow(F64(at) / F64(study.periods())) }
  }

  model = study.fit_to(columns)
  expected = plain.fit(columns, model.lag, study.first_row(), study.extras())
  expect 0.0 <= model.root_error < 1e-9
  if model.lag > 0 {
    expect_near(model.root_moduli[0], expected.growth_rate(), tolerance: 1e-7)
    if expected.growth_rate() >= 1.0 {
      expect model.long_run() fails :unstable(_)
      return
    }
  }

  long_run = model.long_run()
  effects = expected.settled(plain.cholesky(expected.covariance()))
  for to, series in model.order {
    if not study.extras().is_empty() { expect long_run.mean(series) fails :no_single_level }
    for from, shock in model.order {
      expect_near(long_run.effect(shock, series), effects[to][from], tolerance: 1e-6)
    }
  }
}

// Expects the test of refitting without `count` of the extra terms, from the one at `first` on.
fn expect_refit(study: Study, actual: PredictionTest, to: Int, first: Int, count: Int) {
  extras = study.extras()
  full = study.plain_fit()
  kept = extras[..first] + extras[first + count..]
  without = plain.fit(study.columns(), study.sample.lag, study.first_row(), kept)
  degrees = full.rows - full.weights.size
  expect actual.numerator_degrees == count and actual.denominator_degrees == degrees
  gain = (without.squares[to][to] - full.squares[to][to]) / F64(count)
  expect_near(actual.statistic, gain / full.covariance()[to][to])
  expect_near(actual.p_value, plain.f_tail(actual.statistic, count, degrees))
}

test "each known term's test is that of refitting without it" (study: Study) {
  model = study.fit()
  count = model.order.size
  expect model.prediction_tests().size == if model.lag == 0 { 0 } else { count * (count - 1) }
  for to, effect in model.order {
    var first = 0
    if study.has_trend {
      expect_refit(study, model.test_trend(effect), to, first, count: 1)
      first += 1
    } else {
      expect model.test_trend(effect) fails :no_trend
    }

    if study.seasons is some(cycle) {
      expect_refit(study, model.test_seasons(effect), to, first, count: cycle - 1)
      first += cycle - 1
    } else {
      expect model.test_seasons(effect) fails :no_seasons
    }

    names = study.inputs().map(input => input.name)
    if not names.is_empty() {
      expect_refit(
        study,
        model.test_prediction(names, effect),
        to,
        first,
        count: study.extras().size - first,
      )
    }

    for input in study.inputs() {
      expect_refit(
        study,
        model.test_prediction([input.name], effect),
        to,
        first,
        count: input.delay + 1,
      )
      first += input.delay + 1
    }
  }
}

test "an input's effects are those of its weights, passed through the plain version" (
  study: Study,
) {
  model = study.fit()
  expected = study.plain_fit()
  count = model.order.size
  multipliers = expected.multipliers(8)
  var first = study.extras().size - study.inputs().sum(input => input.delay + 1)
  for input in study.inputs() {
    // This has a row for each series, and a column for each delay.
    weights = plain.matrix(
      count,
      input.delay + 1,
      (series, delay) => expected.extra_weights(series)[first + delay],
    )
    first += input.delay + 1
    for to, series in model.order {
      moves = List.filled_by(8, period => plain.total(min(period, input.delay) + 1, delay => {
        plain.product(multipliers[period - delay], weights)[to][delay]
      }))

      path = model.input_response(input.name, series, 8)
      totals = model.cumulative_input_response(input.name, series, 8)
      for period, move in moves {
        expect_near(path[period], move)
        expect_near(totals[period], moves[..=period].sum())
      }

      if model.is_stable() {
        total = expected.settled(weights)[to].sum()
        expect_near(model.long_run().input_effect(input.name, series), total, tolerance: 1e-6)
      }
    }
  }
}
