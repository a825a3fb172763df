import autoregression { Input, Observation, Shortfall }
import ./plain
import ./samples { ads, dataset_of, expect_near, expect_rounded, noise, with_inputs }
import ./shops { promo, shop }
import ./studies { Study }

test "an input has to be aligned and finite" {
  expect with_inputs([ads(noise(2, each(0, 29, 31)))]) fails :not_aligned("ads")
  var values = noise(2, 30)
  values[7] = each(F64.nan(), F64.infinity(), -F64.infinity())
  expect with_inputs([ads(values)]) fails :not_finite(Observation { series: "ads", period: 7 })
}

test "an input has a name of its own, and no equation, shock or place in the order" {
  expect with_inputs([ads(), ads(noise(3, 30))]) fails :repeated_name("ads")
  expect with_inputs([Input { ..ads(), name: "s0" }]) fails :repeated_name("s0")
  expect shop(order: ["orders", "prices", "promo"], inputs: [promo()]) fails :unknown_series(
    "promo"
  )
  model = with_inputs([ads()]).fit(1)
  expect model.constant("ads") fails :unknown_series("ads")
  expect model.test_prediction(["s0"], "ads") fails :unknown_series("ads")
  expect model.error_shares(1).path("ads", "s0") fails :unknown_series("ads")
  expect model.input_coefficients("s0", "s0") fails :unknown_input("s0")
  expect model.input_response("s0", "s0", 1) fails :unknown_input("s0")
  expect model.long_run().input_effect("s0", "s0") fails :unknown_input("s0")
}

test "each period of delay takes a row and adds a coefficient" {
  expect with_inputs([ads(delay: 13)]).longest_lag() == 1
  delay = each(14, 1 << 56)
  expect with_inputs([ads(delay: delay)]) fails :too_few_periods(Shortfall {
    periods: 30,
    needed: 2 * delay + 3,
  })
}

test "at lag 0, an input can be tested, and a series can't" {
  model = with_inputs([ads(delay: 2)]).fit(0)
  expect model.test_prediction(["ads"], "s0").numerator_degrees == 3
  expect model.test_prediction(["s0"], "s0") fails :nothing_to_test
}

test "in an unstable system, an input has responses, and no long-run total" {
  values = [1.0, 2.0, 7.0, 13.0, 27.0, 57.0, 113.0, 230.0]
  model = dataset_of([values], inputs: [ads([0.0, 0.0, 1.0, 0.0, 0.0, 1.0, 0.0, 1.0])]).fit(1)
  expect_rounded(model.root_moduli, [2.003915])
  expect_rounded(model.input_response("ads", "s0", 3), [3.474373, 6.962347, 13.951949])
  expect model.input_response("ads", "s0", 0).is_empty()
  expect model.input_response("ads", "s0", 2000) fails :overflow
  expect model.long_run() fails :unstable(_)
}

test "an input's effects can overflow, and leave the shocks theirs" {
  values = noise(1, 30).map(value => value * 1e300)
  model = dataset_of([values], inputs: [ads(noise(2, 30).map(value => value * 1e-300))]).fit(1)
  expect model.input_coefficients("ads", "s0") fails :overflow
  expect model.cumulative_input_response("ads", "s0", 1) fails :overflow
  expect model.long_run().input_effect("ads", "s0") fails :overflow
  expect model.long_run().effect("s0", "s0") succeeds
}

test "an input's effects are those of its weights, passed through the plain version" (
  study: Study,
) {
  model = study.fit()
  expected = study.plain_fit()
  count = model.order.size
  multipliers = expected.multipliers(8)
  var first = study.extras().size - study.inputs().sum(input => input.delay + 1)
  for input in study.inputs() {
    // This has a row for each series, and a column for each delay.
    weights = plain.matrix(
      count,
      input.delay + 1,
      (series, delay) => expected.extra_weights(series)[first + delay],
    )
    first += input.delay + 1
    for to, series in model.order {
      moves = List.filled_by(8, period => plain.total(min(period, input.delay) + 1, delay => {
        plain.product(multipliers[period - delay], weights)[to][delay]
      }))

      path = model.input_response(input.name, series, 8)
      totals = model.cumulative_input_response(input.name, series, 8)
      for period, move in moves {
        expect_near(path[period], move)
        expect_near(totals[period], moves[..=period].sum())
      }

      if model.is_stable() {
        total = expected.settled(weights)[to].sum()
        expect_near(model.long_run().input_effect(input.name, series), total, tolerance: 1e-6)
      }
    }
  }
}
