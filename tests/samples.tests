// Made-up series for the tests.
import autoregression { Cycle, Dataset, Input, Problem, Series }
import random

// Enough to draw a random system and a history of it.
pub data Sample { seed: u64, series_count: SeriesCount, lag: Lag, extra_periods: ExtraPeriods }

pub type SeriesCount = Int where 1 <= it <= 3
pub type Lag = Int where 0 <= it <= 3

// The longest samples take more than one block of rows.
pub type ExtraPeriods = Int where 0 <= it <= 300

// The series have different sizes and levels, and their surprises are correlated.
pub fn Sample.columns(self) -> List<List<F64>> {
  var rng = random.new(@seed)
  count = @series_count
  weights = List.filled_by(count, _ => List.filled_by(count * 2, _ => (rng.float() - 0.5) / 3.0))
  var columns = List.filled(count, List.filled(2, 0.0))
  for period in 2..30 + @extra_periods {
    common = rng.normal()
    for series in 0..count {
      var value = common + rng.normal()
      for at, weight in weights[series] { value += weight * columns[at / 2][period - 1 - at % 2] }
      columns[series].push(value)
    }
  }

  List.filled_by(count, at => columns[at].map(value => (value + 3.0) * F64(1 + 4 * at)))
}

pub fn Sample.dataset(self) -> Dataset { dataset_of(@columns()) }

// Names the columns s0, s1 and so on, and states that order.
pub fn dataset_of(
  columns: [List<F64>],
  trend: Bool = false,
  seasons: Cycle? = none,
  inputs: [Input] = [],
) -> Dataset {
  series = List.filled_by(columns.size, at => Series { name: "s{at}", values: columns[at] })
  Dataset(series, series.map(each => each.name), trend, seasons, inputs)
}

pub fn noise(seed: u64, periods: Size) -> List<F64> {
  var rng = random.new(seed)
  List.filled_by(periods, _ => rng.normal())
}

// One series of noise, and these inputs.
pub fn with_inputs(inputs: [Input], trend: Bool = false) -> Dataset {
  dataset_of([noise(1, 30)], trend, inputs: inputs)
}

pub fn ads(values: [F64] = noise(2, 30), delay: Size = 0) -> Input {
  Input { name: "ads", values, delay }
}

// Returns the values with a mark in one period, as a file might have for a missing one.
pub fn marked(take values: List<F64>, period: Int, mark: F64) -> List<F64> {
  values[period] = mark
  values
}

pub fn expect_near(actual: F64, expected: F64, tolerance: F64 = 1e-9) {
  expect actual.is_near(expected, tolerance * (1.0 + expected.abs()))
}

// Each value is `factor` times the one before, plus noise.
pub fn growing(seed: u64, periods: Size, factor: F64) -> List<F64> {
  var values = noise(seed, periods)
  for at in 1..periods { values[at] += factor * values[at - 1] }
  values
}

// The numbers are given to six decimals.
pub fn expect_rounded(actual: [F64], expected: [F64]) {
  expect actual.size == expected.size
  for at, value in actual { expect value.is_near(expected[at], 5.1e-7) }
}

pub fn expect_refusal<T>(call: fn() -> T fails Problem, message: Str) {
  _ = call() catch e {
    expect "{e}" == message
    return
  }

  panic("the call wasn't refused")
}
