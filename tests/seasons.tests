import autoregression { Model, Shortfall }
import ./samples { dataset_of, expect_rounded, growing, noise }

fn alternating() -> Model {
  dataset_of([[10.0, 20.0, 12.0, 22.0, 14.0, 24.0, 12.0]], seasons: 2).fit(0)
}

test "the first value is in season 0, and forecasts carry on from the last" {
  model = alternating()
  expect_rounded([model.constant("s0")], [12.0])
  expect_rounded(model.season_offsets("s0"), [0.0, 10.0])
  path = model.forecast(3).path("s0")
  expect_rounded(path.map(each => each.mean), [22.0, 12.0, 22.0])
  expect_rounded(path.map(each => each.standard_error), [1.788854, 1.788854, 1.788854])
}

test "with seasons, a shock has a long-run effect, and forecasts approach no level" {
  long_run = alternating().long_run()
  expect_rounded([long_run.effect("s0", "s0")], [1.788854])
  expect long_run.mean("s0") fails :no_single_level
}

test "each season takes a row, however long the cycle is" {
  expect dataset_of([noise(1, 13)], seasons: 12).fit(0) succeeds
  cycle = each(13, 1 << 56)
  expect dataset_of([noise(1, 13)], seasons: cycle) fails :too_few_periods(Shortfall {
    periods: 13,
    needed: cycle + 1,
  })
}

test "offsets can only be read if there are seasons" {
  expect dataset_of([noise(1, 9)]).fit(0).season_offsets("s0") fails :no_seasons
}

test "the seasons can be tested at lag 0" {
  test = alternating().test_seasons("s0")
  expect test.causes == ["seasons"] and test.effect == "s0"
  expect test.numerator_degrees == 1 and test.denominator_degrees == 5
  expect_rounded([test.statistic, test.p_value], [53.571429, 0.000746])
}

test "unrelated series that share a trend and a yearly peak pass a 10% test about 10% of the time" {
  var alarms = 0, fooled = 0
  for seed in 0..300 {
    columns = [seed, seed + 500].map(own => {
      values = growing(u64(own), 96, 0.3)
      List.filled_by(96, at => values[at] + 0.2 * F64(at) + if at % 12 == 11 { 5.0 } else { 0.0 })
    })

    model = dataset_of(columns, trend: true, seasons: 12).fit(1)
    if model.test_prediction(["s0"], "s1").p_value < 0.1 { alarms += 1 }
    if dataset_of(columns).fit(1).test_prediction(["s0"], "s1").p_value < 0.1 { fooled += 1 }
  }

  expect 16 <= alarms <= 44 and fooled > 150
}
