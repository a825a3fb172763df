// The words of a refusal, and which one is given when there are several reasons.
import autoregression { Input, LagLimit, Measure, PlanLength, Problem, Shortfall }
import ./samples { dataset_of, expect_refusal, marked }
import ./shops { event, full_shop, prices, promo, shop }

test "a refusal of the data says what's wrong" {
  expect_refusal(() => dataset_of([[1.0, 2.0, F64.nan()]]), "s0 isn't a finite number in period 2")
  expect_refusal(() => shop(List.filled(22, 7.0)), "prices never changes")
  expect_refusal(() => shop(prices[1..]), "prices doesn't have as many values as the first series")
  expect_refusal(
    () => shop(inputs: [event("promo", periods: [])]),
    "on the rows used, promo follows exactly from the constant, trend, seasons or inputs",
  )
}

test "a refusal of the order says what's wrong" {
  (last, message) =
    each(("stock", "there is no series named stock"), ("orders", "orders is named more than once"))

  expect_refusal(() => shop(order: ["orders", "prices", last]), message)
}

test "a problem with an input or the order is reported before one with a series' values" {
  input = Input { ..promo(), values: marked(promo().values, 5, F64.nan()) }
  expect_refusal(
    () => shop(marked(prices, 2, F64.nan()), inputs: [input]),
    "promo isn't a finite number in period 5",
  )

  expect_refusal(() => shop(List.filled(22, 7.0), order: ["orders"]), "the order leaves out prices")
}

test "a model's refusal says what the study lacks" {
  expect_refusal(
    () => full_shop().fit(1).long_run().mean("orders"),
    "with a trend, seasons or inputs, forecasts approach no single level",
  )

  model = shop().fit(1)
  expect_refusal(() => model.trend("orders"), "the study has no trend")
  expect_refusal(() => model.season_offsets("orders"), "the study has no seasons")
  expect_refusal(
    () => model.test_prediction([], "orders"),
    "a test needs at least one cause, and a lag of at least 1",
  )
}

test "a refusal's message gives its numbers the right way around" {
  short = Problem.too_few_periods(Shortfall { periods: 2, needed: 3 })
  expect "{short}" == "3 periods are needed, and there are 2"
  long = Problem.lag_too_long(LagLimit { lag: 4, longest: 3 })
  expect "{long}" == "lag 4 is too long, as the data allows 3"
}

test "the refusal of an input names it" {
  expect "{Problem.redundant_input("promo")}"
    == "on the rows used, promo follows exactly from the constant, trend, seasons or inputs"
}

test "the refusal of a plan names the input" {
  expect "{Problem.missing_from_plan("promo")}" == "the plan leaves out promo"
  expect "{Problem.unknown_input("prono")}" == "there is no input named prono"
  short = Problem.wrong_plan_length(PlanLength { input: "promo", values: 2, periods: 3 })
  expect "{short}" == "the plan for promo needs 3 values, and has 2"
}

test "a refusal of a sized shock says why" {
  asked = Measure { shock: "prices", measured_by: "orders" }
  expect "{Problem.amount_not_finite}" == "the shock's amount isn't a finite number"
  expect "{Problem.measured_by_earlier(asked)}"
    == "a shock to prices can't move orders at once, as that's earlier in the order"
  expect "{Problem.no_immediate_effect(asked)}"
    == "a shock to prices doesn't move orders at once, beyond rounding"
}

test "a refusal only says that a system doesn't settle down if its root has reached 1" {
  expect "{Problem.unstable(1.0)}" == "the system doesn't settle down, as it has a root of size 1"
  expect "{Problem.unstable(0.9999)}"
    == "the system may not settle down, as a root of size 0.9999 is within rounding of 1"
}
