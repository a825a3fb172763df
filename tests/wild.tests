// A value that's too wild to fit is named, and isn't taken for a series that follows exactly.
import autoregression { Dataset, Input, Problem, Series }
import ./samples { expect_rounded }
import ./shop { orders, prices }

fn floats(values: [Int]) -> List<F64> { values.map(value => F64(value)) }

fn marked(take values: List<F64>, period: Int, mark: F64) -> List<F64> {
  values[period] = mark
  values
}

fn promo() -> List<F64> {
  floats([0, 0, 1, 0, 0, 0, 1, 0, 0, 1, 0, 1, 0, 0, 0, 0, 1, 0, 0, 1, 0, 1])
}

fn shop_with(charged: [F64], inputs: [Input] = []) -> Dataset {
  series = [
    Series { name: "orders", values: floats(orders) },
    Series { name: "prices", values: charged },
  ]
  Dataset(series, ["orders", "prices"], inputs: inputs)
}

fn expect_named(problem: Problem, name: Str, period: Int) {
  expect "{problem}".starts_with("{name} has a wild value in period {period},")
}

// Expects a fit and a comparison of lags to be refused for this value.
fn expect_wild(dataset: Dataset, lag: Size, name: Str, period: Int) {
  expect dataset.fit(lag) fails _
  expect dataset.compare_lags(lag) fails _
  _ = dataset.fit(lag) catch e { expect_named(e, name, period) }
  _ = dataset.compare_lags(lag) catch e { expect_named(e, name, period) }
}

test "a wild price near either end is named, and one in the middle is fitted" {
  (period, lag) = each((0, 1), (21, 1), (1, 2))
  expect_wild(shop_with(marked(floats(prices), period, 1e20)), lag, "prices", period)
  model = shop_with(marked(floats(prices), 10, 1e20)).fit(1)
  expect_rounded([model.coefficients("prices", "orders")[0] * 1e19], [1.079448])
}

test "a wild price that no row uses is named, if it's too wild to fit" {
  inputs = [Input { name: "promo", values: promo(), delay: 4 }]
  expect_wild(shop_with(marked(floats(prices), 1, 1e13), inputs), 1, "prices", 1)
  model = shop_with(marked(floats(prices), 1, 1e12), inputs).fit(1)
  expect_rounded(model.coefficients("prices", "orders"), [0.490254])
}

test "a wild input is named" {
  inputs = [Input { name: "promo", values: marked(promo(), 0, 1e20), delay: 1 }]
  expect_wild(shop_with(floats(prices), inputs), 1, "promo", 0)
}
