// Tests of causes that their own past explains to many digits, such as a computed wave.
import autoregression { Dataset, Input, PredictionTest, Series }
import ./shop { orders, prices }

fn wave(periods: Size, slowness: F64, decimals: Int = 9) -> List<F64> {
  List.filled_by(periods, at => (F64(at) / slowness).sin().round_to(decimals))
}

fn expect_test(test: PredictionTest, statistic: F64, p_value: F64, degrees: (Int, Int)) {
  expect test.statistic.is_near(statistic, 5e-5) and test.p_value.is_near(p_value, 5e-5)
  expect (test.numerator_degrees, test.denominator_degrees) == degrees
}

test "a wave doesn't help predict a running total, in any units" {
  digits = [3, 1, 4, 1, 5, 9, 2, 6, 5, 3, 5, 8, 9, 7, 9, 3, 2, 3, 8, 4]
  total = Series {
    name: "total",
    values: List.filled_by(20, at => 1e8 * F64(at) + F64(digits[at])),
  }

  unit = each(1.0, 10.0, 100.0)
  input = Input { name: "wave", values: wave(20, 2.0).map(value => value * unit), delay: 2 }
  model = Dataset([total], ["total"], inputs: [input]).fit(1)
  expect_test(model.test_prediction(["wave"], "total"), 0.158161, 0.9225, degrees: (3, 13))
}

test "two waves have the same tests, whichever is listed first" {
  series = [
    Series { name: "orders", values: orders.map(value => F64(value)) },
    Series { name: "prices", values: prices.map(value => F64(value)) },
  ]

  fast = Input { name: "fast", values: wave(22, 3.0), delay: 3 }
  slow = Input { name: "slow", values: wave(22, 7.0), delay: 3 }
  inputs = if each(true, false) { [fast, slow] } else { [slow, fast] }
  model = Dataset(series, ["orders", "prices"], inputs: inputs).fit(1)
  expect_test(model.test_prediction(["fast"], "orders"), 0.6027, 0.6716, degrees: (4, 8))
  expect_test(model.test_prediction(["slow"], "prices"), 2.0058, 0.1866, degrees: (4, 8))
}
