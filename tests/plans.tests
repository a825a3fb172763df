import autoregression { Input, Model, Series }
import ./samples { dataset_of, expect_near, noise }
import ./studies { Study, ahead }

type Ahead = Int where 0 <= it < ahead

// A planned value is 10 to this power.
type PlanExponent = Int where -20 <= it <= 100

test "changing a plan for one period changes no earlier forecast, and no standard error" (
  study: Study,
  changed: Ahead,
  exponent: PlanExponent,
) {
  model = study.fit()
  usual = model.forecast_with(ahead, study.plan())
  var plan = study.plan()
  for edit input in plan { input.values[changed] = F64(10).powi(exponent) }
  for series in model.order {
    for period, estimate in model.forecast_with(ahead, plan).path(series) {
      before = usual.path(series)[period]
      expect estimate.standard_error == before.standard_error
      if period < changed { expect estimate.mean == before.mean }
      if period == changed and not plan.is_empty() { expect estimate.mean != before.mean }
    }
  }
}

fn with_two_inputs(unit: F64 = 1.0) -> Model {
  inputs = [
    Input { name: "promo", values: noise(2, 30).map(value => value * unit) },
    Input { name: "ads", values: noise(3, 30) },
  ]

  dataset_of([noise(1, 30)], inputs: inputs).fit(0)
}

fn planned(name: Str, values: [F64] = [0.0, 0.0]) -> Series { Series { name, values } }

test "a plan names each input once, and nothing else" {
  model = with_two_inputs()
  both = [planned("promo"), planned("ads")]
  expect model.forecast_with(2, both) succeeds
  expect model.forecast_with(2, both[..1]) fails :missing_from_plan("ads")
  expect model.forecast_with(2, both + [planned("ads")]) fails :repeated_name("ads")
  expect model.forecast_with(2, both + [planned("s0")]) fails :unknown_input("s0")
  expect dataset_of([noise(1, 30)]).fit(1).forecast_with(2, both) fails :unknown_input("promo")
}

test "even a forecast of no periods needs a plan" {
  model = with_two_inputs()
  expect model.forecast_with(0, [planned("promo", []), planned("ads", [])]).path("s0").is_empty()
  expect model.forecast(0).path("s0") fails :missing_from_plan("promo")
}

test "a wild value in a plan leaves no rounding behind it" {
  model = with_two_inputs()
  wild = model.forecast_with(2, [planned("promo", [1e30, 0.0]), planned("ads")])
  quiet = model.forecast_with(2, [planned("promo"), planned("ads")])
  expect_near(wild.path("s0")[1].mean, quiet.path("s0")[1].mean)
}

test "a plan whose forecasts overflow is refused" {
  forecast =
    with_two_inputs(unit: 1e-300).forecast_with(2, [planned("promo", [0.0, 1e300]), planned("ads")])
  expect forecast.path("s0") fails :overflow
}
