// Runs every call on a long dataset and on a wide one, and checks the answers against the system
// that made them.
import autoregression { Dataset, Series }
import random

data Wrong { what: Text }

fn check(is_right: Bool, what: Str) {
  if not is_right { fail Wrong { what } }
}

// Each series keeps half of its last value, and takes 0.3 of its neighbor's. They form a ring, so
// the largest root is 0.8, and a shock of 1 adds up to 5 over all the series.
fn ring(count: Size, periods: Size) -> List<Series> {
  var rng = random.new(1), columns = List.filled(count, List.filled(periods, 0.0))
  for now in 1..periods {
    for at in 0..count {
      neighbor = columns[(at + 1) % count][now - 1]
      columns[at][now] = 0.5 * columns[at][now - 1] + 0.3 * neighbor + rng.normal()
    }
  }

  List.filled_by(count, at => Series { name: "s{at}", values: columns[at] })
}

fn study(count: Size, periods: Size, lag: Size) {
  series = ring(count, periods)
  start = Clock.monotonic()
  dataset = Dataset(series, series.map(each => each.name))
  check(dataset.compare_lags(lag).best() == 1, "the lag")
  check(dataset.fit(1).root_moduli[0].is_near(0.8, 0.03), "the largest root")

  model = dataset.fit(lag)
  tests = model.prediction_tests()
  check(tests.count(test => test.p_value < 1e-9) == count, "which series help predict")
  long_run = model.long_run()
  traced = model.cumulative_responses(300).path("s1", "s0")[299]
  check(long_run.effect("s1", "s0").is_near(traced, 1e-9), "a long-run effect")

  // With hundreds of coefficients, one shock's total is a noisy estimate, so they're averaged.
  totals = model.order.map(shock => model.order.map(name => long_run.effect(shock, name)).sum())
  check((totals.sum() / F64(count)).is_near(5.0, 0.75), "the long-run effects")
  check(model.responses(100).path("s1", "s0")[1].is_near(0.3, 0.05), "the response")
  check(model.error_shares(100).path("s1", "s0")[99] > 0.05, "the share")
  check(model.forecast(100).path("s0")[0].standard_error.is_near(1.0, 0.05), "the forecast error")
  Console.print("{count} series of {periods} periods at lag {lag}: {Clock.monotonic() - start}")
}

// Rounding builds up over many rows, and mustn't be mistaken for a shock.
fn refuse_a_total(periods: Size) {
  parts = ring(2, periods)
  values = List.filled_by(periods, at => parts[0].values[at] + parts[1].values[at])
  dataset = Dataset(parts + [Series { name: "total", values }], ["s0", "s1", "total"])
  _ = dataset.fit(1) catch :redundant_series(_) { return }
  fail Wrong { what: "the total" }
}

fn main() {
  study(count: 5, periods: 1_000_000, lag: 8)
  study(count: 40, periods: 10_000, lag: 12)
  refuse_a_total(periods: 1_000_000)
}
