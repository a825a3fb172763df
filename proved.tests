// The claims are about calls that succeed. These show that there are some.
import ./tests/samples { noise }

fn listed() -> List<Series> {
  [Series { name: "prices", values: noise(1, 30) }, Series { name: "orders", values: noise(2, 30) }]
}

test "each kind of path has an immediate effect to read" {
  expect immediate_effect(listed(), ["orders", "prices"], 2, 3, 0, 1, each(PathKind.all)) == 0.0
}

test "each series has shares to read" {
  order: List<Text> = ["orders", "prices"]
  expect shares_of_error(listed(), order, 2, 3, each(0, 1), 2).all(share => share > 0.0)
}

test "a study with a trend, seasons and an input has them to read too" {
  order: List<Text> = ["orders", "prices"]
  inputs = [Input { name: "promo", values: noise(3, 30), delay: 3 }]
  expect immediate_effect(listed(), order, 2, 3, 0, 1, each(PathKind.all), true, 4, inputs) == 0.0
  expect shares_of_error(listed(), order, 2, 3, 1, 2, true, 4, inputs).all(share => share > 0.0)
}

test "a study without a trend has a level to read" {
  expect long_run_level(listed(), ["orders", "prices"], 1, "orders") succeeds
  expect long_run_level(
    listed(),
    ["orders", "prices"],
    1,
    "orders",
    trend: true,
  ) fails :no_single_level
}

test "a sized shock has first moves to read" {
  order: List<Text> = ["orders", "prices"]
  is_cumulative = each(false, true)
  expect first_sized_move(listed(), order, 2, 3, 0, 0.3, "prices", 1, is_cumulative) == 0.3
  expect first_sized_move(listed(), order, 2, 3, 1, 0.3, none, 1, is_cumulative) == 0.3
  expect first_sized_move(listed(), order, 2, 3, 1, 0.3, none, 0, is_cumulative, true, 4) == 0.0
}

test "a stable system's sized shock has an effect to read" {
  model = Dataset(listed(), ["orders", "prices"]).fit(1)
  expect lasting_sized_effect(model, "orders", 0.3, "prices", "orders") succeeds
}
