// The owner's cases, on the shop.
import autoregression { LagLimit, Measure, Observation, PlanLength, PredictionTest, Rows }
import ./samples { expect_rounded }
import ./shops { full_shop, prices, promo, promo_plan, shop }

test "the shop's equation of orders" {
  model = full_shop().fit(1)
  expect model.rows == Rows { first: 1, count: 21 }
  expect_rounded([model.constant("orders"), model.trend("orders")], [55.349252, 0.578238])
  expect_rounded(model.season_offsets("orders"), [0.0, 4.373628, 5.727551, 12.447804])
  expect_rounded(model.input_coefficients("promo", "orders"), [4.834858, -4.333270])
  expect_rounded(model.coefficients("orders", "orders"), [0.083602])
  expect_rounded(model.coefficients("prices", "orders"), [-0.498939])
  expect_rounded(model.root_moduli, [0.437227, 0.437227])
}

fn expect_of_orders(test: PredictionTest, cause: Str, statistic: F64, degrees: Int) {
  expect test.causes == [cause] and test.effect == "orders"
  expect_rounded([test.statistic], [statistic])
  expect test.numerator_degrees == degrees and test.denominator_degrees == 12
}

test "what helps predict the shop's orders" {
  model = full_shop().fit(1)
  expect_of_orders(model.test_prediction(["promo"], "orders"), "promo", 16.783076, degrees: 2)
  expect_of_orders(model.test_trend("orders"), "trend", 7.326825, degrees: 1)
  expect_of_orders(model.test_seasons("orders"), "seasons", 26.432048, degrees: 3)
  expect_of_orders(model.test_prediction(["prices"], "orders"), "prices", 1.684331, degrees: 1)
  expect model.prediction_tests().map(test => test.causes[0]) == ["orders", "prices"]
}

test "the shop's prices and promotion, tested together" {
  test = full_shop().fit(1).test_prediction(["prices", "promo"], "orders")
  expect test.numerator_degrees == 3 and test.denominator_degrees == 12
  expect_rounded([test.statistic, test.p_value], [13.336481, 0.000396])
}

test "a shock to the shop's prices" {
  model = full_shop().fit(1)
  path = model.responses(2).path(shock: "prices", series: "orders")
  expect path[0].bits() == 0
  expect_rounded([path[1], model.long_run().effect("prices", "orders")], [-0.317553, -0.336844])
}

test "the shop's lags" {
  expect full_shop().longest_lag() == 4
  expect full_shop().fit(4) succeeds
  expect full_shop().fit(5) fails :lag_too_long(LagLimit { lag: 5, longest: 4 })
  comparison = full_shop().compare_lags(2)
  expect comparison.rows == Rows { first: 2, count: 20 }
  expect_rounded(comparison.candidates.map(each => each.bic), [2.236046, 1.838592, 1.309892])
}

test "a delay that's longer than the lag sets the rows" {
  dataset = full_shop(inputs: [promo(delay: 3)])
  expect dataset.longest_lag() == 3
  comparison = dataset.compare_lags(1)
  expect comparison.rows == Rows { first: 3, count: 19 }
  expect_rounded(comparison.candidates.map(each => each.bic), [1.831155, 2.172953])
  expect dataset.fit(1).rows == comparison.rows
}

test "one fit of the shop serves two plans" {
  model = full_shop().fit(1)
  quiet = model.forecast_with(3, promo_plan([0.0, 0.0, 0.0])).path("orders")
  promoted = model.forecast_with(3, promo_plan([0.0, 1.0, 0.0])).path("orders")
  expect_rounded(quiet.map(each => each.mean), [61.842876, 72.809540, 61.877412])
  expect_rounded(promoted.map(each => each.mean), [61.842876, 77.644398, 58.044462])
  for path in [quiet, promoted] {
    expect_rounded(path.map(each => each.standard_error), [1.989145, 2.015550, 2.049472])
  }
}

test "how the shop's forecast errors move together, and what they're due to" {
  model = full_shop().fit(1)
  forecast = model.forecast_with(3, promo_plan([0.0, 1.0, 0.0]))
  expect_rounded(forecast.covariance("orders", "prices"), [0.383755, 0.402199, 0.356505])
  expect_rounded(model.error_shares(3).path("orders", "prices"), [0.084151, 0.583676, 0.587196])
}

test "a plan that's too short, too long, not finite or not given is refused, naming the input" {
  model = full_shop().fit(1)
  expect model.forecast_with(3, promo_plan([0.0, 1.0])) fails :wrong_plan_length(PlanLength {
    input: "promo",
    values: 2,
    periods: 3,
  })

  expect model.forecast_with(3, promo_plan([0.0, 1.0, 0.0, 0.0])) fails :wrong_plan_length(
    PlanLength { input: "promo", values: 4, periods: 3 }
  )

  bad = each(F64.nan(), F64.infinity())
  expect model.forecast_with(3, promo_plan([0.0, bad, 0.0])) fails :not_finite(Observation {
    series: "promo",
    period: 23,
  })

  expect model.forecast_with(3, []) fails :missing_from_plan("promo")
  expect model.forecast(3).path("orders") fails :missing_from_plan("promo")
  expect model.forecast(3).covariance("orders", "prices") fails :missing_from_plan("promo")
}

test "one more unit of the shop's promotion" {
  model = full_shop().fit(1)
  expect_rounded(model.input_response("promo", "orders", 3), [4.834858, -3.832950, -0.995068])
  expect_rounded(model.cumulative_input_response("promo", "orders", 3), [
    4.834858, 1.001908, 0.006841,
  ])
  totals = model.order.map(series => model.long_run().input_effect("promo", series))
  expect_rounded(totals, [0.723640, -0.323796])
}

test "the shop with only a promotion, whose delay is longer than the lag" {
  model = shop(inputs: [promo(delay: 3)]).fit(2)
  expect model.rows == Rows { first: 3, count: 19 }
  path = model.forecast_with(5, promo_plan([1.0, 0.0, 0.0, 0.0, 1.0])).path("orders")
  means = path.map(each => each.mean)
  expect_rounded(means, [72.255250, 57.025621, 56.294652, 62.639814, 69.981943])
  totals = model.cumulative_input_response("promo", "prices", 5)
  expect_rounded(totals, [-0.046029, 2.453565, 2.210403, 1.596855, 1.305486])
  expect_rounded([model.long_run().input_effect("promo", "prices")], [-0.021508])
}

test "the shop with only a constant, and prices first in the order" {
  model = shop(order: ["prices", "orders"]).fit(2)
  totals = model.cumulative_responses(3).path(shock: "orders", series: "prices")
  expect totals[0].bits() == 0
  expect_rounded(totals[1..], [1.577755, 1.508930])

  cut = model.sized_shock("prices", -2.0)
  expect_rounded([cut.size, cut.long_run().effect("orders")], [-1.940520, -16.627697])
  expect_rounded(cut.cumulative_responses(3).path("orders"), [-6.431225, -9.254905, -9.044439])
}

test "the sizes of the shop's sized shocks" {
  model = full_shop().fit(1)
  expect_rounded([model.sized_shock("prices", 2.0).size], [3.142399])
  expect_rounded([model.sized_shock("orders", -10.0).size], [-5.027286])
  expect_rounded([model.sized_shock("orders", 1.0, measured_by: "prices").size], [5.183371])
  expect model.sized_shock("orders", each(0.0, -0.0)).size.bits() == 0
}

test "a sized shock is refused if a name isn't a series, or the amount isn't finite" {
  model = full_shop().fit(1)
  expect model.sized_shock("promo", 1.0) fails :unknown_series("promo")
  expect model.sized_shock("orders", 1.0, measured_by: "promo") fails :unknown_series("promo")
  expect model.sized_shock("stock", 1.0) fails :unknown_series("stock")
  amount = each(F64.nan(), F64.infinity(), -F64.infinity())
  expect model.sized_shock("orders", amount) fails :amount_not_finite
}

test "a shock to the shop's prices can't be measured by its orders, which come first" {
  asked = Measure { shock: "prices", measured_by: "orders" }
  expect full_shop()
    .fit(1)
    .sized_shock("prices", each(1.0, 0.0), "orders") fails :measured_by_earlier(asked)
}

test "prices jump by 2" {
  model = full_shop().fit(1)
  shock = model.sized_shock("prices", 2.0)
  responses = shock.responses(3)
  expect responses.path("prices")[0] == 2.0
  expect_rounded(responses.path("prices"), [2.0, 0.329672, -0.300432])
  expect_rounded(responses.path("orders"), [0.0, -0.997879, -0.247911])
  expect_rounded(shock.cumulative_responses(3).path("orders"), [0.0, -0.997879, -1.245789])
  expect_rounded(shock.order.map(series => shock.long_run().effect(series)), [-1.058499, 1.944137])
  expect_rounded(model.responses(1).path("prices", "prices"), [0.636456])
}

test "orders fall by 10" {
  shock = full_shop().fit(1).sized_shock("orders", -10.0)
  responses = shock.responses(3)
  expect responses.path("orders")[0] == -10.0
  expect_rounded(responses.path("orders"), [-10.0, -0.352106, 1.824200])
  expect_rounded(responses.path("prices"), [-0.969887, -3.715155, -0.737574])
  expect_rounded([shock.long_run().effect("prices")], [-4.714062])
}

test "a rush of orders lifts prices by 1" {
  shock = full_shop().fit(1).sized_shock("orders", 1.0, measured_by: "prices")
  (responses, totals) = (shock.responses(3), shock.cumulative_responses(3))
  expect responses.path("prices")[0] == 1.0 and totals.path("prices")[0] == 1.0
  expect_rounded(responses.path("prices"), [1.0, 3.830502, 0.760474])
  expect_rounded(totals.path("prices"), [1.0, 4.830502, 5.590976])
  expect_rounded(responses.path("orders"), [10.310476, 0.363038, -1.880837])
  expect_rounded([shock.long_run().effect("orders")], [8.604800])
}

test "the rush is the same with prices in cents" {
  model = full_shop(prices.map(price => 100.0 * price)).fit(1)
  shock = model.sized_shock("orders", 100.0, measured_by: "prices")
  expect shock.responses(1).path("prices") == [100.0]
  expect_rounded([shock.size], [5.183371])
  expect_rounded(shock.responses(3).path("orders"), [10.310476, 0.363038, -1.880837])
  expect_rounded([shock.long_run().effect("orders")], [8.604800])
}

test "a shock of 0 moves nothing" {
  shock = full_shop().fit(1).sized_shock("orders", each(0.0, -0.0))
  for series in shock.order {
    moves = shock.responses(5).path(series) + shock.cumulative_responses(5).path(series)
    expect moves.size == 10 and moves.all(move => move.bits() == 0)
    expect shock.long_run().effect(series).bits() == 0
  }
}

test "a sized shock has no numbers for 0 periods, and still has its size" {
  shock = full_shop().fit(1).sized_shock("prices", 2.0)
  series = each("orders", "prices")
  expect shock.responses(0).path(series).is_empty()
  expect shock.cumulative_responses(0).path(series).is_empty()
  expect_rounded([shock.size], [3.142399])
}

test "only a series has a path or an effect after a sized shock" {
  shock = full_shop().fit(1).sized_shock("prices", 2.0)
  expect shock.responses(each(0, 3)).path("promo") fails :unknown_series("promo")
  expect shock.long_run().effect("promo") fails :unknown_series("promo")
}
