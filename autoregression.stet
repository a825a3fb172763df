// Fits vector autoregressions to several series that move each other.

pub module

part dataset, known, columns, regression, rounding, wild, lags, model, dynamics
part stability, long_run, paths, responses, input_responses, sized, forecast, prediction
part proofs/plans

import math
import sorted
import ./numerics/distributions
import ./numerics/eigenvalues { Spectrum }
import ./numerics/proportions { make_a_whole, shares_of }
import ./numerics/triangle { Triangle, add_multiple }

// Why a call was refused.
pub type Problem =
  | no_series
  | repeated_name(Text)
  | unknown_series(Text)
  | unknown_input(Text)
  | missing_from_order(Text)
  | not_aligned(Text)
  | not_finite(Observation)
  | constant_series(Text)
  | too_few_periods(Shortfall)
  | lag_too_long(LagLimit)
  | redundant_series(Text)
  | redundant_input(Text)
  | wild_value(Observation)
  | missing_from_plan(Text)
  | wrong_plan_length(PlanLength)
  | nothing_to_test
  | no_trend
  | no_seasons
  | no_single_level
  | amount_not_finite
  | measured_by_earlier(Measure)
  | no_immediate_effect(Measure)
  | unstable(F64)  // It holds the modulus of the largest root.
  | roots_not_found
  | overflow

// One value of one series or input. Periods count from 0.
pub data Observation { series: Text, period: Int }

pub data Shortfall { periods: Int, needed: Int }

pub data LagLimit { lag: Int, longest: Int }

pub data PlanLength { input: Text, values: Int, periods: Int }

pub data Measure { shock: Text, measured_by: Text }

Problem is Shown {
  fn text(self) -> Text {
    match self {
      :no_series => "there are no series"
      :repeated_name(name) => "{name} is named more than once"
      :unknown_series(name) => "there is no series named {name}"
      :unknown_input(name) => "there is no input named {name}"
      :missing_from_order(name) => "the order leaves out {name}"
      :not_aligned(name) => "{name} doesn't have as many values as the first series"
      :not_finite(at) => "{at.series} isn't a finite number in period {at.period}"
      :constant_series(name) => "{name} never changes"
      :too_few_periods(short) => "{short.needed} periods are needed, and there are {short.periods}"
      :lag_too_long(limit) => "lag {limit.lag} is too long, as the data allows {limit.longest}"
      :redundant_series(name) => "{name} follows exactly from the other series, the past, the constant, the trend, the seasons or the inputs"
      :redundant_input(name) =>
        "on the rows used, {name} follows exactly from the constant, trend, seasons or inputs"
      :wild_value(at) =>
        "{at.series} has a wild value in period {at.period}, too far from its others to fit"
      :missing_from_plan(name) => "the plan leaves out {name}"
      :wrong_plan_length(plan) => "the plan for {plan.input} needs {plan.periods.with_noun("value", "values")}, and has {plan.values}"
      :nothing_to_test => "a test needs at least one cause, and a lag of at least 1"
      :no_trend => "the study has no trend"
      :no_seasons => "the study has no seasons"
      :no_single_level => "with a trend, seasons or inputs, forecasts approach no single level"
      :amount_not_finite => "the shock's amount isn't a finite number"
      :measured_by_earlier(asked) => "a shock to {asked.shock} can't move {asked.measured_by} at once, as that's earlier in the order"
      :no_immediate_effect(asked) =>
        "a shock to {asked.shock} doesn't move {asked.measured_by} at once, beyond rounding"
      :unstable(modulus) if modulus < 1.0 =>
        "the system may not settle down, as a root of size {modulus} is within rounding of 1"
      :unstable(modulus) => "the system doesn't settle down, as it has a root of size {modulus}"
      :roots_not_found => "the search for the system's roots didn't converge"
      :overflow => "the answer, or a step toward it, is too large for a 64-bit float"
    }
  }
}

// Returns the place of a series in the stated order.
fn position(order: [Text], name: Str) -> Int {
  order.find_where(each => each == name) else fail Problem.unknown_series(name)
}

fn refuse_repeats(names: [Text]) {
  claim succeeds == are_distinct(names)

  for at, name in names {
    if names[..at].has(name) { fail Problem.repeated_name(name) }
  }
}

spec fn are_distinct(names: [Text]) -> Bool {
  every i in 0..names.size {
    every j in 0..i { names[i] != names[j] }
  }
}

spec fn are_finite(values: [F64]) -> Bool {
  every value in values { value.is_finite() }
}

fn finite(value: F64) -> F64 {
  if not value.is_finite() { fail Problem.overflow }
  value
}
