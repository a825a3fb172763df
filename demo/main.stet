// Studies five years of a made-up shop's weekly figures. Orders run the stock down a week later,
// low stock pushes prices up, and high prices put customers off two weeks after that.
import autoregression { Dataset, Model, Series, ShockPaths }
import random
import unicode

const weeks = 260

fn shop_history() -> List<Series> {
  var rng = random.new(7)
  var orders = List.filled(2, 0.0), stock = List.filled(2, 0.0), prices = List.filled(2, 0.0)
  for week in 2..weeks {
    rush = 8.0 * rng.normal()
    orders.push(0.5 * orders[week - 1] - 14.0 * prices[week - 2] + rush)
    stock.push(0.6 * stock[week - 1] - 0.8 * orders[week - 1] - 0.5 * rush + 10.0 * rng.normal())
    prices.push(0.5 * prices[week - 1] - 0.006 * stock[week - 1] + 0.25 * rng.normal())
  }

  [
    Series { name: "prices", values: prices.map(change => 20.0 + change) },
    Series { name: "orders", values: orders.map(change => 120.0 + change) },
    Series { name: "stock", values: stock.map(change => 500.0 + change) },
  ]
}

fn print_table(title: Str, rows: [List<Text>]) {
  alignments = List.filled_by(rows[0].size, at => if at == 0 { unicode.Align.left } else { :right })
  Console.print("\n{title}\n{unicode.format_table(rows, alignments).trim_end()}")
}

fn print_tests(model: Model) {
  var rows: List<List<Text>> = [["", "F", "p"]]
  for test in model.prediction_tests() {
    pair = "{test.causes.join(", ")} -> {test.effect}"
    rows.push([pair, test.statistic.to_fixed(2), test.p_value.to_fixed(3)])
  }

  print_table("Which series help predict which", rows)
}

fn print_forecast(model: Model) {
  forecast = model.forecast(4)
  var rows: List<List<Text>> = [["weeks ahead", "1", "2", "3", "4"]]
  for series in model.order {
    var row: List<Text> = [series]
    for estimate in forecast.path(series) {
      (_, high) = estimate.interval(0.95)
      row.push("{estimate.mean.to_fixed(1)} ± {(high - estimate.mean).to_fixed(1)}")
    }

    rows.push(row)
  }

  print_table("Forecasts, with 95% intervals", rows)
}

fn print_price_shock(model: Model) {
  responses = model.responses(6)
  var rows: List<List<Text>> = [["weeks after", "0", "1", "2", "3", "4", "5"]]
  for series in model.order {
    rows.push([series] + responses.path(shock: "prices", series).map(move => move.to_fixed(2)))
  }

  print_table("Responses to a shock in prices", rows)
}

fn print_shares(shares: ShockPaths, ahead: Int) {
  var rows: List<List<Text>> = [["due to"] + shares.order]
  for series in shares.order {
    parts = shares.order.map(shock => shares.path(shock, series)[ahead - 1])
    rows.push([series] + parts.map(part => "{(100.0 * part).to_fixed(0)}%"))
  }

  print_table("Shares of the forecast error {ahead} weeks ahead", rows)
}

fn main() {
  // Within a week, orders can move stock and prices, and stock can move prices.
  dataset = Dataset(shop_history(), order: ["orders", "stock", "prices"])
  comparison = dataset.compare_lags(max_lag: 8)
  model = dataset.fit(comparison.best(:bic))
  Console.print("Lag {model.lag} is the best of 0 to 8, compared on {comparison.rows.count} weeks.")

  print_tests(model)
  print_forecast(model)
  print_price_shock(model)
  print_shares(model.error_shares(12), ahead: 12)

  long_run = model.long_run() catch e {
    Console.print("\nThere are no long-run effects: {e}")
    return
  }

  total = long_run.effect(shock: "prices", series: "orders")
  Console.print(
    "\nThe system settles down. In all, a shock in prices moves orders by {total.to_fixed(1)}."
  )
}
