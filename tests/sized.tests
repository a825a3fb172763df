// Shocks that are sized in the user's own units.
import autoregression { Dataset, Model, Series }
import ./samples { expect_rounded }

fn sales_and_stock() -> Model {
  sales = Series { name: "sales", values: [1.0, 2.0, 3.0, 4.0, 5.0] }
  stock = Series { name: "stock", values: [9.0, 8.0, 4.0, 3.0, 1.0] }
  Dataset([sales, stock], order: ["sales", "stock"]).fit(0)
}

test "at lag 0, it takes a fall in sales to lift the stock" {
  shock = sales_and_stock().sized_shock("sales", 4.2, measured_by: "stock")
  expect_rounded([shock.size], [-1.264911])
}

test "a size that's too large for a float is refused" {
  expect sales_and_stock().sized_shock("sales", 1.7e308) succeeds
  expect sales_and_stock().sized_shock("stock", 1.7e308) fails :overflow
}
