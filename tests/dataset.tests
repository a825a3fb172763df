import autoregression { Dataset, Observation, Series, Shortfall }

fn few_orders() -> Series { Series { name: "orders", values: [3.0, 1.0, 4.0, 1.0] } }

fn few_prices(values: [F64] = [2.0, 7.0, 1.0, 8.0]) -> Series { Series { name: "prices", values } }

test "a dataset follows the stated order" {
  dataset = Dataset([few_prices(), few_orders()], order: ["orders", "prices"])
  expect dataset.order == ["orders", "prices"]
  expect dataset.periods == 4
}

test "the order has to name every series once" {
  both = [few_orders(), few_prices()]
  expect Dataset(both, ["orders"]) fails :missing_from_order("prices")
  expect Dataset(both, ["orders", "prices", "stock"]) fails :unknown_series("stock")
  expect Dataset(both, ["orders", "prices", "orders"]) fails :repeated_name("orders")
  expect Dataset([few_orders(), few_orders()], ["orders"]) fails :repeated_name("orders")
}

test "series have to be aligned, long enough and not constant" {
  expect Dataset([], []) fails :no_series
  expect Dataset([few_orders(), few_prices([1.0, 2.0])], ["orders", "prices"]) fails :not_aligned(
    "prices"
  )
  expect Dataset([few_prices([])], ["prices"]) fails :too_few_periods(Shortfall {
    periods: 0,
    needed: 2,
  })

  pair = [few_prices([1.0, 2.0]), Series { name: "orders", values: [4.0, 3.0] }]
  expect Dataset(pair, ["orders", "prices"]) fails :too_few_periods(Shortfall {
    periods: 2,
    needed: 3,
  })

  expect Dataset([few_prices([1.0])], ["prices"]) fails :too_few_periods(_)
  expect Dataset([few_prices([0.1, 0.1, 0.1])], ["prices"]) fails :constant_series("prices")
}

test "a value that isn't finite is refused, with its place" {
  bad = each(F64.nan(), F64.infinity(), -F64.infinity())
  expect Dataset(
    [few_orders(), few_prices([1.0, 2.0, bad, 3.0])],
    ["orders", "prices"],
  ) fails :not_finite(Observation { series: "prices", period: 2 })
}
