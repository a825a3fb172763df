// Whatever the data, a call gives finite numbers or says why it can't.
import autoregression { Cycle, Input, Model, Problem, Series }
import ./samples { Lag, SeriesCount, dataset_of, expect_near, growing }
import ./studies { Delay, Seasons }

// Small whole numbers make ties, exact fits and repeated roots. The rest are the edges of a float.
type Value = whole(u8) | huge(u8) | tiny(u8) | far_from_zero(u8)

fn Value.float(self) -> F64 {
  match self {
    :whole(n) => F64(n % 4)
    :huge(n) => (F64(n) - 128.0) * 1.4e306
    :tiny(n) => F64(n) * 5e-324
    :far_from_zero(n) => 1e12 + F64(n)
  }
}

fn expect_finite(values: [F64]) { expect values.all(value => value.is_finite()) }

// Runs a check that may end in an overflow, and in no other failure.
fn unless_overflow(check: fn() fails Problem) {
  check() catch e { expect e is :overflow }
}

fn expect_sound_sizing(model: Model, from: Int, by: Int, amount: F64) {
  shock = model.sized_shock(model.order[from], amount, measured_by: model.order[by]) catch e {
    match e {
      :measured_by_earlier(_) => expect by < from
      :no_immediate_effect(_) => expect by > from
      else => expect e is :overflow and by >= from
    }

    return
  }

  expect shock.size.is_finite() and shock.responses(1).path(model.order[by]) == [amount]
  for series in model.order {
    unless_overflow(() => expect_finite(shock.cumulative_responses(4).path(series)))
    if model.is_stable() {
      unless_overflow(() => expect_finite([shock.long_run().effect(series)]))
    } else {
      expect shock.long_run() fails :unstable(_)
    }
  }
}

fn expect_sound(model: Model, plan: [Series] = []) {
  expect_finite(model.root_moduli)
  for test in model.prediction_tests() { expect 0.0 <= test.p_value <= 1.0 }
  shares = model.error_shares(4)
  for to, series in model.order {
    expect_near(model.order.map(shock => shares.path(shock, series)[3]).sum(), 1.0)
    unless_overflow(() => expect_finite([model.constant(series)]))
    unless_overflow(() => expect_finite(model.forecast_with(4, plan)
      .path(series)
      .flat_map(each => [each.mean, each.standard_error])))
    for from, shock in model.order {
      expect shares.path(shock, series).all(share => 0.0 <= share <= 1.0)
      unless_overflow(() => expect_finite(model.coefficients(shock, series)))
      unless_overflow(() => {
        path = model.cumulative_responses(4).path(shock, series)
        expect_finite(path)
        expect to >= from or path[0] == 0.0
      })

      if model.is_stable() {
        unless_overflow(() => expect_finite([model.long_run().effect(shock, series)]))
      }

      for amount in [0.1, -1.7e308, 5e-324] { expect_sound_sizing(model, from, to, amount) }
    }
  }
}

test "odd data is fitted soundly, or refused" (
  values: [[Value; 16]; 3],
  count: SeriesCount,
  lag: Lag,
) {
  dataset = dataset_of(values[..count].map(column => column.map(value => value.float()))) catch e {
    expect e is :constant_series(_)
    return
  }

  model = dataset.fit(lag) catch e {
    expect e is :redundant_series(_) | :wild_value(_)
    return
  }

  expect_finite(dataset.compare_lags(lag).candidates
    .flat_map(each => [each.aic, each.bic, each.hannan_quinn]))
  expect_sound(model)
}

test "odd data with known terms is fitted soundly, or refused" (
  values: [[Value; 26]; 3],
  coming: [Value; 4],
  lag: Lag,
  delay: Delay,
  has_trend: Bool,
  seasons: Seasons?,
) {
  columns = values[..].map(column => column.map(value => value.float()))
  input = Input { name: "x", values: columns[2], delay }
  cycle = seasons.map(count => Cycle(count))
  model = dataset_of(columns[..2], has_trend, cycle, [input]).fit(lag) catch e {
    expect e is :constant_series(_) | :redundant_series(_) | :redundant_input("x") | :wild_value(_)
    return
  }

  expect_sound(model, plan: [Series { name: "x", values: coming[..].map(value => value.float()) }])
  for series in model.order {
    expect 0.0 <= model.test_prediction(["x"], series).p_value <= 1.0
    unless_overflow(() => expect_finite(model.cumulative_input_response("x", series, 4)))
  }
}

// A total that was stored with nine decimals differs from its parts' sum only by that rounding.
test "a series that's nearly the sum of two others doesn't spoil their results" {
  (a, b) = (growing(1, 200, 0.9), growing(2, 200, 0.5))
  total = List.filled_by(200, at => (a[at] + b[at]).round_to(9))
  rounding = List.filled_by(200, at => total[at] - a[at] - b[at])
  actual = dataset_of([a, b, total]).fit(2)
  expected = dataset_of([a, b, rounding]).fit(2)
  expect_near(actual.forecast(9).path("s0")[8].mean, expected.forecast(9).path("s0")[8].mean, 1e-4)
  expect_near(actual.long_run().effect("s2", "s0"), expected.long_run().effect("s2", "s0"), 1e-4)
  expect_near(
    actual.test_prediction(["s2"], "s1").statistic,
    expected.test_prediction(["s2"], "s1").statistic,
    1e-4,
  )
}
