import autoregression { Dataset, Series }
import ./plain
import ./samples { Sample, dataset_of, expect_near, growing, noise }
import ./studies { Study }

test "the responses and their totals are those of the plain version" (drawn: Study) {
  study = drawn.each_kind()
  model = study.fit()
  expected = study.plain_fit().responses(8)
  (responses, cumulative) = (model.responses(8), model.cumulative_responses(8))
  for from, shock in model.order {
    for to, series in model.order {
      path = responses.path(shock, series)
      totals = cumulative.path(shock, series)
      expect path.size == 8 and totals.size == 8
      expect to >= from or path[0] == 0.0
      for period in 0..8 {
        expect_near(path[period], expected[period][to][from])
        expect_near(totals[period], plain.total(period + 1, at => expected[at][to][from]))
      }
    }
  }
}

test "a shock moves later series at once, and earlier ones not at all, however they're listed" {
  columns = Sample { seed: 1, series_count: 3, lag: 2, extra_periods: 200 }.columns()
  names: List<Text> = ["orders", "stock", "prices"]
  listed = List.filled_by(3, at => Series { name: names[at], values: columns[at] })
  order =
    each([0, 1, 2], [0, 2, 1], [1, 0, 2], [1, 2, 0], [2, 0, 1], [2, 1, 0]).map(at => names[at])
  responses = Dataset(listed, order).fit(2).responses(5)
  relisted = Dataset(listed.reversed(), order).fit(2).responses(5)
  for from, shock in order {
    for to, series in order {
      path = responses.path(shock, series)
      expect if to < from { path[0].bits() == 0 } else { path[0] > 0.0 }
      expect path[1] != 0.0
      expect path == relisted.path(shock, series)
    }
  }
}

test "responses follow a series' units, and ignore its level" {
  (unit, level) = each((1e-200, 0.0), (1e200, 0.0), (1.0, 1e9))
  a = growing(1, 100, 0.5)
  b = growing(2, 100, 0.7)
  expected = dataset_of([a, b]).fit(2).responses(6)
  actual = dataset_of([a, b.map(value => value * unit + level)]).fit(2).responses(6)
  for period in 0..6 {
    expect_near(actual.path("s0", "s1")[period] / unit, expected.path("s0", "s1")[period], 1e-6)
    expect_near(actual.path("s1", "s0")[period], expected.path("s1", "s0")[period], 1e-6)
  }
}

test "a series' responses aren't spoiled by another that's nearly the same" {
  a = growing(1, 200, 0.9)
  b = growing(2, 200, 0.5)
  expected = dataset_of([a, b]).fit(2).responses(20).path("s1", "s0")
  mixed = dataset_of([a, List.filled_by(200, at => a[at] + 1e-9 * b[at])]).fit(2)
  for period, value in mixed.responses(20).path("s1", "s0") {
    expect_near(value, expected[period], 1e-4)
  }
}

test "an unstable system is traced until its numbers overflow" {
  model = dataset_of([growing(1, 100, 1.1), noise(2, 100)]).fit(1)
  expect model.responses(0).path("s0", "s0").is_empty()
  expect model.responses(100).path("s0", "s0")[99] > 1000.0
  expect model.responses(10_000) fails :overflow
}
