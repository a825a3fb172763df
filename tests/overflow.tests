// Each call refuses an answer that's too large for a float, and still gives the ones that aren't.
import autoregression { Estimate, Model }
import ./samples { ads, dataset_of, noise }

// This fits with a root of 0.999, so each shock adds up to a thousand times its size.
fn slow_and_huge() -> Model {
  dataset_of([[0.0, 1.0, 1.0, 2.0, 2.998].map(value => value * 1e307)]).fit(1)
}

test "a running total can overflow though no response does" {
  expect slow_and_huge().responses(100) succeeds
  expect slow_and_huge().cumulative_responses(10) succeeds
  expect slow_and_huge().cumulative_responses(100) fails :overflow
}

// One unit of the input adds 1e308, and nine tenths of that is left a period later.
test "an input's running total can overflow though no response does" {
  (pushes, errors) = (noise(1, 50), noise(2, 50))
  var values = List.filled_by(50, at => 1e300 * (pushes[at] + 1e-3 * errors[at]))
  for at in 1..50 { values[at] += 0.9 * values[at - 1] }
  model = dataset_of([values], inputs: [ads(pushes.map(push => push * 1e-8))]).fit(1)
  expect model.input_response("ads", "s0", 2) succeeds
  expect model.cumulative_input_response("ads", "s0", 1) succeeds
  expect model.cumulative_input_response("ads", "s0", 2) fails :overflow
}

test "a stable system's long-run results can overflow" {
  expect slow_and_huge().is_stable()
  expect slow_and_huge().long_run() fails :overflow
}

test "a forecast's mean can overflow though its error doesn't" {
  expect slow_and_huge().forecast(10).path("s0") succeeds
  expect slow_and_huge().forecast(30).path("s0") fails :overflow
}

test "a constant can overflow though the data doesn't" {
  model = dataset_of([[1.7e308, 1.5e308, 1.7e308, 1.4e308, 1.7e308]]).fit(1)
  expect model.constant("s0") fails :overflow
  expect model.forecast(1).path("s0") succeeds
}

test "an interval is refused if either end overflows" {
  estimate = Estimate { mean: each(1.7e308, -1.7e308), standard_error: 1e307 }
  expect estimate.interval(0.5) succeeds
  expect estimate.interval(0.95) fails :overflow
}

test "a sized shock's totals overflow by its own size, and not by a standard deviation's" {
  small = slow_and_huge().sized_shock("s0", 1.0)
  expect small.cumulative_responses(100).path("s0") succeeds
  expect small.long_run().effect("s0").is_near(1000.0, 1e-6)
  large = slow_and_huge().sized_shock("s0", 1e307)
  expect large.responses(100).path("s0") succeeds
  expect large.cumulative_responses(100).path("s0") fails :overflow
  expect large.long_run().effect("s0") fails :overflow
}
