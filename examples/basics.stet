import autoregression { Dataset, Series }

const orders: List<F64> = [55, 51, 55, 55, 55, 58, 62, 54, 53, 61, 55, 57, 57, 48, 57, 47]

const prices: List<F64> = [20, 20, 19, 20, 20, 21, 21, 22, 19, 21, 21, 20, 21, 18, 19, 20]

fn main() {
  // Orders can move prices within a period. Prices can only move orders in later ones.
  series = [Series { name: "orders", values: orders }, Series { name: "prices", values: prices }]
  dataset = Dataset(series, order: ["orders", "prices"])
  model = dataset.fit(dataset.compare_lags(max_lag: 2).best())
  Console.print("lag: {model.lag}")

  for test in model.prediction_tests() {
    Console.print("do {test.causes[0]} help predict {test.effect}? p = {test.p_value.to_fixed(3)}")
  }

  (low, high) = model.forecast(1).path("prices")[0].interval(0.95)
  Console.print("next price: {low.to_fixed(1)} to {high.to_fixed(1)}")

  moves = model.responses(4).path(shock: "orders", series: "prices")
  Console.print("prices after a shock to orders: {moves.map(move => move.to_fixed(2)).join(" ")}")

  share = model.error_shares(4).path(shock: "orders", series: "prices")[3]
  Console.print("that shock's share of the error in prices: {share.to_fixed(2)}")

  if model.is_stable() {
    total = model.long_run().effect(shock: "orders", series: "prices")
    Console.print("its total effect on prices: {total.to_fixed(2)}")
  }
}
