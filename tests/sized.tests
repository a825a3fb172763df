// Shocks that are sized in the user's own units.
import autoregression { Dataset, Model, Series }
import ./plain
import ./samples { dataset_of, expect_near, expect_rounded, growing, noise }
import ./studies { Study, ahead }

fn sales_and_stock() -> Model {
  sales = Series { name: "sales", values: [1.0, 2.0, 3.0, 4.0, 5.0] }
  stock = Series { name: "stock", values: [9.0, 8.0, 4.0, 3.0, 1.0] }
  Dataset([sales, stock], order: ["sales", "stock"]).fit(0)
}

test "at lag 0, it takes a fall in sales to lift the stock" {
  shock = sales_and_stock().sized_shock("sales", 4.2, measured_by: "stock")
  expect_rounded([shock.size], [-1.264911])
  expect_rounded(shock.responses(2).path("sales"), [-2.0, 0.0])
  expect shock.responses(2).path("stock") == [4.2, 0.0]
  expect_rounded([shock.long_run().effect("sales")], [-2.0])
  expect shock.long_run().effect("stock") == 4.2
}

test "a size that's too large for a float is refused" {
  expect sales_and_stock().sized_shock("sales", 1.7e308) succeeds
  expect sales_and_stock().sized_shock("stock", 1.7e308) fails :overflow
}

// It's the amount in tenths, since few of those are exact in a float.
type Tenths = Int where -1000 <= it <= 1000

test "a sized shock's numbers are the plain version's, times its size" (
  study: Study,
  tenths: Tenths,
) {
  model = study.fit()
  expected = study.plain_fit().responses(6)
  amount = F64(tenths) / 10.0
  for from, shocked in model.order {
    for by in from..model.order.size {
      shock = model.sized_shock(shocked, amount, measured_by: model.order[by])
      expect_near(shock.size * expected[0][by][from], amount, tolerance: 1e-7)
      for to, series in model.order {
        moves = expected.map(each => each[to][from] * shock.size)
        path = shock.responses(6).path(series)
        totals = shock.cumulative_responses(6).path(series)
        expect path.size == 6 and totals.size == 6
        if to < from { expect path[0].bits() == 0 and totals[0].bits() == 0 }
        if to == by { expect path[0] == amount and totals[0] == amount }
        for period, move in moves {
          expect_near(path[period], move, tolerance: 1e-7)
          expect_near(totals[period], moves[..=period].sum(), tolerance: 1e-7)
        }
      }
    }
  }
}

test "a size that's too small for a float still moves the series" {
  columns = [growing(1, 100, 0.5), growing(2, 100, 0.7)]
  usual = dataset_of(columns).fit(1).sized_shock("s0", 0.3)
  huge = dataset_of(columns.map(column => column.map(value => value.ldexp(700)))).fit(1)
  shock = huge.sized_shock("s0", F64(0.3).ldexp(-700))
  expect shock.size == 0.0
  for series in shock.order {
    expect shock.responses(3).path(series)
      == usual.responses(3).path(series).map(move => move.ldexp(-700))
  }
}

test "a series whose moves overflow doesn't cost the others theirs" {
  model = dataset_of([noise(1, 50), noise(2, 50).map(value => value * 1e300)]).fit(1)
  shock = model.sized_shock("s0", 1e20)
  expect shock.responses(3).path("s1") fails :overflow
  expect shock.responses(3).path("s0")[0] == 1e20
  expect shock.long_run().effect("s1") fails :overflow
  expect shock.long_run().effect("s0") succeeds
}

test "an unstable system's sized shock is traced until its numbers overflow" {
  shock = dataset_of([growing(1, 100, 1.1), noise(2, 100)]).fit(1).sized_shock("s0", -1.0)
  expect shock.responses(100).path("s0")[99] < -1000.0
  expect shock.responses(10_000).path("s0") fails :overflow
  expect shock.cumulative_responses(10_000).path("s0") fails :overflow
}

test "a shock of 0 moves nothing, however long an unstable system is traced" {
  shock = dataset_of([growing(1, 100, 1.1), noise(2, 100)]).fit(1).sized_shock("s0", 0.0)
  expect shock.cumulative_responses(10_000).path(each("s0", "s1")) == List.filled(10_000, 0.0)
}

test "an unstable system's sized shock has no long-run effects, even if its amount is 0" {
  model = dataset_of([growing(1, 100, 1.1), noise(2, 100)]).fit(1)
  shock = model.sized_shock(each("s0", "s1"), each(1.0, 0.0))
  _ = shock.long_run() catch e {
    expect e == :unstable(model.root_moduli[0])
    return
  }

  panic("an unstable system got long-run effects")
}

test "a sized shock's long-run effects are the plain version's, times its size" (
  study: Study,
  tenths: Tenths,
  is_growing: Bool,
) {
  columns = study.columns_growing_if(is_growing)
  model = study.fit_to(columns)
  fit = study.plain_fit_to(columns)
  expected = fit.settled(plain.cholesky(fit.covariance()))
  for from, shocked in model.order {
    for measured_by in model.order[from..] {
      shock = model.sized_shock(shocked, F64(tenths) / 10.0, measured_by)
      if model.lag > 0 and fit.growth_rate() >= 1.0 {
        expect shock.long_run() fails :unstable(_)
        continue
      }

      for to, series in model.order {
        expect_near(
          shock.long_run().effect(series),
          expected[to][from] * shock.size,
          tolerance: 1e-6,
        )
      }
    }
  }
}

fn ordinary_answers(model: Model, study: Study) -> List<F64> {
  var answers = model.root_moduli + model.prediction_tests().map(test => test.statistic)
  for series in model.order {
    forecast = model.forecast_with(ahead, study.plan()).path(series)
    answers += [model.constant(series)]
      + forecast.flat_map(each => [each.mean, each.standard_error])
    for shock in model.order {
      answers += model.responses(3).path(shock, series) + model.error_shares(3).path(shock, series)
      if model.is_stable() { answers.push(model.long_run().effect(shock, series)) }
    }
  }

  answers
}

test "sized shocks change neither the model's answers nor each other's" (study: Study) {
  model = study.fit()
  before = ordinary_answers(model, study)
  first = model.sized_shock("s0", 2.0)
  path = first.responses(4).path("s0")
  for series in model.order {
    other = model.sized_shock("s0", -7.0, measured_by: series)
    expect other.cumulative_responses(4).path(series)[0] == -7.0
    if model.is_stable() { expect other.long_run().effect(series) succeeds }
  }

  expect ordinary_answers(model, study) == before
  expect first.responses(4).path("s0") == path
}
