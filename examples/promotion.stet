import autoregression { Dataset, Input, Series }

const orders: List<F64> = [
  50, 57, 60, 60, 49, 53, 65, 62, 53, 62, 55, 71, 52, 60, 62, 67, 63, 58, 64, 78, 56, 64,
]

const prices: List<F64> = [
  20, 21, 23, 24, 22, 21, 22, 26, 25, 22, 24, 23, 27, 24, 25, 26, 26, 28, 25, 27, 30, 26,
]

const promo: List<F64> = [0, 0, 1, 0, 0, 0, 1, 0, 0, 1, 0, 1, 0, 0, 0, 0, 1, 0, 0, 1, 0, 1]

fn main() {
  series = [Series { name: "orders", values: orders }, Series { name: "prices", values: prices }]
  inputs = [Input { name: "promo", values: promo, delay: 1 }]
  model = Dataset(series, order: ["orders", "prices"], trend: true, seasons: 4, inputs).fit(1)

  // What if there's a promotion two periods from now?
  plan = [Series { name: "promo", values: [0.0, 1.0, 0.0] }]
  outlook = model.forecast_with(3, plan).path("orders")
  Console.print("orders ahead: {outlook.map(each => each.mean.to_fixed(1)).join(" ")}")

  // What follows if prices jump by 2?
  jump = model.sized_shock("prices", 2.0)
  moves = jump.responses(3).path("orders")
  Console.print("orders after the jump: {moves.map(move => move.to_fixed(2)).join(" ")}")

  // How big would a rush of orders have to be, to lift prices by 1 at once?
  rush = model.sized_shock("orders", 1.0, measured_by: "prices")
  Console.print("the rush: {rush.size.to_fixed(1)} standard deviations")
}
