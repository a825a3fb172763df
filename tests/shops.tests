// The owner's shop, which has 22 periods of orders and prices, and a promotion in some of them.
import autoregression { Cycle, Dataset, Input, Series }

pub const orders: List<F64> = [
  50, 57, 60, 60, 49, 53, 65, 62, 53, 62, 55, 71, 52, 60, 62, 67, 63, 58, 64, 78, 56, 64,
]

pub const prices: List<F64> = [
  20, 21, 23, 24, 22, 21, 22, 26, 25, 22, 24, 23, 27, 24, 25, 26, 26, 28, 25, 27, 30, 26,
]

// The input is 1 in these periods, and otherwise 0.
pub fn event(name: Str, periods: [Int], delay: Size = 0) -> Input {
  Input { name, values: List.filled_by(22, at => if periods.has(at) { 1.0 } else { 0.0 }), delay }
}

pub fn promo(delay: Size = 1) -> Input { event("promo", [2, 6, 9, 11, 16, 19, 21], delay) }

pub fn promo_plan(values: [F64]) -> List<Series> { [Series { name: "promo", values }] }

// `charged` and `ordered` stand in for the usual prices and orders.
pub fn shop(
  charged: [F64] = prices,
  ordered: [F64] = orders,
  order: [Text] = ["orders", "prices"],
  trend: Bool = false,
  seasons: Cycle? = none,
  inputs: [Input] = [],
) -> Dataset {
  series = [Series { name: "orders", values: ordered }, Series { name: "prices", values: charged }]
  Dataset(series, order, trend, seasons, inputs)
}

// The shop with a trend, four seasons and inputs.
pub fn full_shop(charged: [F64] = prices, inputs: [Input] = [promo()]) -> Dataset {
  shop(charged, trend: true, seasons: 4, inputs: inputs)
}
