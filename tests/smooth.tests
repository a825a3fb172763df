// Tests of causes that their own past explains to many digits, such as a computed wave.
import autoregression { Cycle, Dataset, Input, Model, PredictionTest, Series }
import ./exact { delayed }
import ./plain { Matrix }
import ./samples { dataset_of, expect_near, growing, noise }
import ./shops { shop }
import ./studies { Delay, Seasons }

fn wave(count: Size, slowness: F64, decimals: Int = 9) -> List<F64> {
  List.filled_by(count, at => (F64(at) / slowness).sin().round_to(decimals))
}

fn expect_test(test: PredictionTest, statistic: F64, p_value: F64, degrees: (Int, Int)) {
  expect test.statistic.is_near(statistic, 5e-5) and test.p_value.is_near(p_value, 5e-5)
  expect (test.numerator_degrees, test.denominator_degrees) == degrees
}

test "a wave doesn't help predict a running total, in any units" {
  digits = [3, 1, 4, 1, 5, 9, 2, 6, 5, 3, 5, 8, 9, 7, 9, 3, 2, 3, 8, 4]
  total = Series {
    name: "total",
    values: List.filled_by(20, at => 1e8 * F64(at) + F64(digits[at])),
  }

  unit = each(1.0, 10.0, 100.0)
  input = Input { name: "wave", values: wave(20, 2.0).map(value => value * unit), delay: 2 }
  model = Dataset([total], ["total"], inputs: [input]).fit(1)
  expect_test(model.test_prediction(["wave"], "total"), 0.158161, 0.9225, degrees: (3, 13))
}

test "two waves have the same tests, whichever is listed first" {
  fast = Input { name: "fast", values: wave(22, 3.0), delay: 3 }
  slow = Input { name: "slow", values: wave(22, 7.0), delay: 3 }
  inputs = if each(true, false) { [fast, slow] } else { [slow, fast] }
  model = shop(inputs: inputs).fit(1)
  expect_test(model.test_prediction(["fast"], "orders"), 0.6027, 0.6716, degrees: (4, 8))
  expect_test(model.test_prediction(["slow"], "prices"), 2.0058, 0.1866, degrees: (4, 8))
}

const periods = 30

// Each shape but the first is regular to about this many digits.
type RegularDigits = Int where 5 <= it <= 12

type Shape = noisy | wave | climbing | repeating | smoothed | far_from_zero

fn Shape.values(self, seed: u64, digits: RegularDigits) -> List<F64> {
  rough = noise(seed, periods)
  size = F64(10).powi(digits)
  match self {
    :noisy => rough
    :wave => wave(periods, 3.0 + rough[0].abs() * 3.0, digits)
    :climbing => List.filled_by(periods, at => size * F64(at) / F64(periods) + rough[at])
    :repeating => List.filled_by(periods, at => size * rough[at % 4] + rough[at])
    :smoothed => {
      var values = growing(seed, periods, 0.9)
      for _ in 0..digits {
        for at in 1..periods { values[at] += 0.9 * values[at - 1] }
      }

      values
    }
    :far_from_zero => rough.map(value => value + size)
  }
}

// The predictors that a test can drop, over the rows of the fit.
data Cause { name: Text, columns: Matrix }

fn Cause.test_on(self, model: Model, effect: Str) -> PredictionTest {
  match @name {
    "trend" => model.test_trend(effect)
    "seasons" => model.test_seasons(effect)
    else => model.test_prediction([@name], effect)
  }
}

// Lists the inputs, and then the series, the trend and the seasons, if the model has them.
fn causes_of(
  model: Model,
  series: [List<F64>],
  inputs: [Input],
  trend: Bool,
  cycle: Cycle?,
) -> List<Cause> {
  var causes = List<Cause>()
  first = model.rows.first
  for input in inputs {
    columns = List.filled_by(input.delay + 1, delay => delayed(input.values, first, delay))
    causes.push(Cause { name: input.name, columns })
  }

  for at, values in series {
    columns = List.filled_by(model.lag, back => delayed(values, first, back + 1))
    causes.push(Cause { name: model.order[at], columns })
  }

  numbers = List.filled_by(model.rows.count, row => first + row)
  if trend {
    causes.push(Cause { name: "trend", columns: [numbers.map(period => F64(period))] })
  }

  count = cycle else 1
  markers = List.filled_by(count - 1, at => {
    numbers.map(period => if period % count == at + 1 { 1.0 } else { 0.0 })
  })

  causes.push(Cause { name: "seasons", columns: markers })
  causes.filter(cause => not cause.columns.is_empty())
}

fn exact_statistic(kept: [Cause], dropped: [Cause], outcome: [F64]) -> F64 {
  others = [List.filled(outcome.size, 1.0)] + kept.flat_map(cause => cause.columns)
  exact.f_statistic(others, dropped.flat_map(cause => cause.columns), outcome)
}

test "every test is that of exact fits with and without its causes, however regular they are" (
  seed: u64,
  shapes: [Shape; 4],
  digits: RegularDigits,
  lag: Delay,
  delays: [Delay; 2],
  has_trend: Bool,
  seasons: Seasons?,
) {
  columns = List.filled_by(4, at => shapes[at].values(seed +% u64(at), digits))
  inputs =
    List.filled_by(2, at => Input { name: "x{at}", values: columns[2 + at], delay: delays[at] })
  cycle = seasons.map(count => Cycle(count))
  model = dataset_of(columns[..2], has_trend, cycle, inputs).fit(lag) catch e {
    expect e is :redundant_series(_) | :redundant_input(_)
    return
  }

  causes = causes_of(model, columns[..2], inputs, has_trend, cycle)
  outcome = columns[1][model.rows.first..]
  tolerance = F64(10).powi(digits - 14)  // README.md gives this limit.
  for at, cause in causes {
    expected = exact_statistic(causes[..at] + causes[at + 1..], [cause], outcome)
    expect_near(cause.test_on(model, "s1").statistic, expected, tolerance)
  }

  // The inputs are also tested together, and with the first series if the model has a past.
  joined = if lag == 0 { 2 } else { 3 }
  together = model.test_prediction(causes[..joined].map(cause => cause.name).reversed(), "s1")
  expect_near(
    together.statistic,
    exact_statistic(causes[joined..], causes[..joined], outcome),
    tolerance,
  )
  if lag > 0 {
    expect model.prediction_tests()[0] == model.test_prediction(["s0"], "s1")
  }
}
