// Runs every call on a long dataset and on a wide one, and checks the answers against the system
// that made them.
import autoregression { Cycle, Dataset, Input, Model, Series }
import random

data Wrong { what: Text }

fn check(is_right: Bool, what: Str) {
  if not is_right { fail Wrong { what } }
}

// Each series keeps half of its last value, and takes 0.3 of its neighbor's. They form a ring, so
// the largest root is 0.8, and a shock of 1 adds up to 5 over all the series.
fn ring(count: Size, periods: Size) -> List<Series> {
  var rng = random.new(1), columns = List.filled(count, List.filled(periods, 0.0))
  for now in 1..periods {
    for at in 0..count {
      neighbor = columns[(at + 1) % count][now - 1]
      columns[at][now] = 0.5 * columns[at][now - 1] + 0.3 * neighbor + rng.normal()
    }
  }

  List.filled_by(count, at => Series { name: "s{at}", values: columns[at] })
}

// Sizes shocks to the first and last series, and compares one path of each with an ordinary
// shock's.
fn check_sized_shocks(model: Model) {
  (totals, long_run) = (model.cumulative_responses(30), model.long_run())
  for name in [model.order[0], model.order[model.order.size - 1]] {
    shock = model.sized_shock(name, -2.5)
    check(shock.size.is_near(-2.5, 0.1), "a shock's size")
    check(shock.responses(1).path(name) == [-2.5], "a sized shock's amount")
    traced = shock.cumulative_responses(30).path("s0")[29]
    check(traced.is_near(shock.size * totals.path(name, "s0")[29], 1e-9), "a sized total")
    effect = shock.long_run().effect("s0")
    check(effect.is_near(shock.size * long_run.effect(name, "s0"), 1e-9), "a sized effect")
  }

  // The shocks are independent, so one only moves the next series at once by chance.
  check(model.sized_shock("s0", 1.0, measured_by: "s1").size.abs() > 20.0, "a far-fetched size")
}

fn study(count: Size, periods: Size, lag: Size) {
  series = ring(count, periods)
  start = Clock.monotonic()
  dataset = Dataset(series, series.map(each => each.name))
  check(dataset.compare_lags(lag).best() == 1, "the lag")
  check(dataset.fit(1).root_moduli[0].is_near(0.8, 0.03), "the largest root")

  model = dataset.fit(lag)
  tests = model.prediction_tests()
  check(tests.count(test => test.p_value < 1e-9) == count, "which series help predict")
  long_run = model.long_run()
  traced = model.cumulative_responses(300).path("s1", "s0")[299]
  check(long_run.effect("s1", "s0").is_near(traced, 1e-9), "a long-run effect")

  // With hundreds of coefficients, one shock's total is a noisy estimate, so they're averaged.
  totals = model.order.map(shock => model.order.map(name => long_run.effect(shock, name)).sum())
  check((totals.sum() / F64(count)).is_near(5.0, 0.75), "the long-run effects")
  check(model.responses(100).path("s1", "s0")[1].is_near(0.3, 0.05), "the response")
  check(model.error_shares(100).path("s1", "s0")[99] > 0.05, "the share")
  check(model.forecast(100).path("s0")[0].standard_error.is_near(1.0, 0.05), "the forecast error")
  Console.print("{count} series of {periods} periods at lag {lag}: {Clock.monotonic() - start}")
  check_sized_shocks(model)
}

// The first series also has a trend, a peak in the last season, and a promotion that's worth 2.
// They pass through the ring as shocks do, so one promotion adds up to 10 over all the series.
fn study_with_known_terms(count: Size, periods: Size, lag: Size, seasons: Cycle) {
  var rng = random.new(2), series = ring(count, periods), pushed = List.filled(count, 0.0)
  promo = Input { name: "promo", values: List.filled_by(periods, _ => F64(rng.below(2))), delay: 3 }
  for now in 0..periods {
    pushed = List.filled_by(count, at => 0.5 * pushed[at] + 0.3 * pushed[(at + 1) % count])
    peak = if now % seasons == seasons - 1 { 9.0 } else { 0.0 }
    pushed[0] += 0.01 * F64(now) + peak + 2.0 * promo.values[now]
    for at, edit each in series { each.values[now] += pushed[at] }
  }

  start = Clock.monotonic()
  order = series.map(each => each.name)
  dataset = Dataset(series, order, trend: true, seasons, inputs: [promo])
  check(dataset.compare_lags(lag).best() == 1, "the lag, with known terms")
  short = dataset.fit(1)
  check(short.trend("s0").is_near(0.01, 0.001), "the trend")
  check(short.season_offsets("s0")[seasons - 1].is_near(9.0, 1.0), "the peak")

  model = dataset.fit(lag)
  check(model.prediction_tests().count(test => test.p_value < 1e-9) == count, "the pairs")
  tests = [model.test_trend("s0"), model.test_seasons("s0"), model.test_prediction(["promo"], "s0")]
  check(tests.all(test => test.p_value < 1e-3), "which known terms help predict")
  long_run = model.long_run()
  total = order.map(name => long_run.input_effect("promo", name)).sum()
  check(total.is_near(10.0, 2.5), "the promotion's long-run total")
  traced = model.cumulative_input_response("promo", "s0", 300)[299]
  check(long_run.input_effect("promo", "s0").is_near(traced, 1e-9), "its running total")
  means = [0.0, 1.0].map(planned => {
    model.forecast_with(100, [Series { name: "promo", values: List.filled(100, planned) }])
      .path("s0")[0].mean
  })

  check((means[1] - means[0]).is_near(2.0, 0.1), "the plans")
  elapsed = Clock.monotonic() - start
  Console.print(
    "{count} series of {periods} periods at lag {lag}, with {seasons} seasons: {elapsed}"
  )

  check_sized_shocks(model)
}

// Rounding builds up over many rows, and mustn't be mistaken for a shock.
fn refuse_a_total(periods: Size) {
  parts = ring(2, periods)
  values = List.filled_by(periods, at => parts[0].values[at] + parts[1].values[at])
  dataset = Dataset(parts + [Series { name: "total", values }], ["s0", "s1", "total"])
  _ = dataset.fit(1) catch :redundant_series(_) { return }
  fail Wrong { what: "the total" }
}

// Nor for a shock's effect on a series that it doesn't move. The second series repeats its values
// while the first's change sign, so their dot product is exactly 0.
fn refuse_an_unmoved_measure(periods: Size) {
  parts = ring(2, periods / 2)
  first = Series { name: "s0", values: parts[0].values + parts[0].values.map(value => -value) }
  second = Series { name: "s1", values: parts[1].values + parts[1].values }
  model = Dataset([first, second], ["s0", "s1"]).fit(0)
  _ = model.sized_shock("s0", 1.0, measured_by: "s1") catch :no_immediate_effect(_) { return }
  fail Wrong { what: "the unmoved series" }
}

// Nor for an input that the seasons don't explain.
fn refuse_a_holiday(periods: Size) {
  values = List.filled_by(periods, at => if at % 12 == 11 { 0.3 } else { 0.1 })
  dataset = Dataset(ring(1, periods), ["s0"], trend: true, seasons: 12, inputs: [
    Input { name: "holiday", values },
  ])
  _ = dataset.fit(1) catch :redundant_input(_) { return }
  fail Wrong { what: "the holiday" }
}

// However long the series, a mark for a missing last value is what's named.
fn refuse_a_mark(periods: Size) {
  var series = ring(2, periods)
  series[1].values[periods - 1] = 1e20
  _ = Dataset(series, ["s0", "s1"]).fit(2) catch :wild_value(at) {
    check(at.series == "s1" and at.period == periods - 1, "the mark's place")
    return
  }

  fail Wrong { what: "the mark" }
}

fn main() {
  study(count: 5, periods: 1_000_000, lag: 8)
  study(count: 40, periods: 10_000, lag: 12)
  study_with_known_terms(count: 5, periods: 1_000_000, lag: 8, seasons: 12)
  study_with_known_terms(count: 5, periods: 20_000, lag: 8, seasons: 365)
  refuse_a_total(periods: 1_000_000)
  refuse_an_unmoved_measure(periods: 1_000_000)
  refuse_a_holiday(periods: 1_000_000)
  refuse_a_mark(periods: 1_000_000)
}
