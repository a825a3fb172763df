// The other tests mostly name their series s0, s1 and s2, and list them in that order. That would
// hide a call that finds a series by anything but its name.
import autoregression { Dataset, Model, Series }
import ./samples { Sample, expect_near }
import ./studies { Study, ahead }

// These aren't in alphabetical order, and two of them differ only in their case.
const names: List<Text> = ["stock", "orders", "Orders"]
const arrangements = [[0, 1, 2], [0, 2, 1], [1, 0, 2], [1, 2, 0], [2, 0, 1], [2, 1, 0]]

fn sample() -> Sample {
  Sample { seed: 1, series_count: 3, lag: 2, extra_periods: 50 }
}

fn arranged(listing: [Int], order: [Int]) -> Dataset {
  columns = sample().columns()
  listed = listing.map(at => Series { name: names[at], values: columns[at] })
  Dataset(listed, order.map(at => names[at]))
}

// Returns the answers about two series that don't depend on the stated order.
fn unordered_answers(model: Model, first: Str, second: Str) -> List<F64> {
  forecast = model.forecast(3)
  test = model.test_prediction([first], second)
  [model.constant(first), model.long_run().mean(first), test.statistic, test.p_value]
    + model.coefficients(first, second)
    + forecast.path(first).flat_map(each => [each.mean, each.standard_error])
    + forecast.covariance(first, second)
    + model.root_moduli
}

fn shock_answers(model: Model, shock: Str, series: Str) -> List<F64> {
  [model.long_run().effect(shock, series)]
    + model.responses(3).path(shock, series)
    + model.cumulative_responses(3).path(shock, series)
    + model.error_shares(3).path(shock, series)
    + model.sized_shock(shock, 2.0).responses(3).path(series)
    + [model.sized_shock(shock, 2.0, measured_by: model.order[2]).long_run().effect(series)]
}

test "no answer depends on what the series are called, or how they're listed" {
  usual = sample().dataset().fit(2)
  model = arranged(listing: each(arrangements), order: [0, 1, 2]).fit(2)
  for i, first in names {
    for j, second in names {
      expect unordered_answers(model, first, second) == unordered_answers(usual, "s{i}", "s{j}")
      expect shock_answers(model, first, second) == shock_answers(usual, "s{i}", "s{j}")
    }
  }
}

test "the stated order only changes the answers about shocks" {
  usual = sample().dataset()
  dataset = arranged(listing: [0, 1, 2], order: each(arrangements))
  for lag, candidate in dataset.compare_lags(2).candidates {
    expect_near(candidate.bic, usual.compare_lags(2).candidates[lag].bic)
  }

  for i, first in names {
    for j, second in names {
      expected = unordered_answers(usual.fit(2), "s{i}", "s{j}")
      for at, answer in unordered_answers(dataset.fit(2), first, second) {
        expect_near(answer, expected[at])
      }
    }
  }
}

test "each pair is tested once, by cause and then by effect, in the stated order" {
  model = arranged(listing: [2, 1, 0], order: [0, 1, 2]).fit(2)
  pairs = [(0, 1), (0, 2), (1, 0), (1, 2), (2, 0), (2, 1)]
  expect model.prediction_tests()
    == pairs.map(((cause, effect)) => model.test_prediction([names[cause]], names[effect]))
}

test "a test of prediction says what it was asked" {
  test = arranged(listing: [0, 1, 2], order: [0, 1, 2]).fit(2).test_prediction(names, "orders")
  expect test.causes == names and test.effect == "orders"
}

fn input_answers(study: Study, model: Model, input: Str, series: Str) -> List<F64> {
  [model.constant(series), model.test_prediction([input], series).statistic]
    + model.input_coefficients(input, series)
    + model.input_response(input, series, 5)
    + model.forecast_with(ahead, study.plan()).path(series).map(each => each.mean)
}

test "no answer depends on how the inputs are listed" (study: Study) {
  usual = study.fit()
  relisted = study.dataset_from(study.columns(), study.inputs().reversed()).fit(study.sample.lag)
  for input in study.inputs() {
    for series in usual.order {
      expected = input_answers(study, usual, input.name, series)
      for at, answer in input_answers(study, relisted, input.name, series) {
        expect_near(answer, expected[at])
      }
    }
  }
}
