// Tests which series help predict which. This is known as Granger causality.

part of autoregression

// An F test of the hypothesis that the causes' past adds nothing to the effect's equation. A small
// p-value is evidence that it does help, given the past of all the other series.
pub data PredictionTest {
  causes: List<Text>,
  effect: Text,
  statistic: F64,
  numerator_degrees: Int,
  denominator_degrees: Int,
  p_value: F64,
}

// Tests whether the causes, taken together, help predict the effect. A cause is a series or an
// input, with all its delays.
pub fn Model.test_prediction(self, causes: [Text], effect: Str) -> PredictionTest fails Problem {
  claim if succeeds { result.statistic.is_finite() and result.p_value.is_finite() }

  refuse_repeats(causes)
  var dropped = List<Int>()
  for cause in causes {
    if @known.inputs.find_where(input => input.name == cause) is some(input) {
      dropped.extend(@regression.input_places(input))
    } else {
      dropped.extend(@regression.past_places(position(@order, cause)))
    }
  }

  @test_dropping(dropped, causes, effect)
}

// Tests whether the trend helps predict the effect. The test's cause is "trend".
pub fn Model.test_trend(self, effect: Str) -> PredictionTest fails Problem {
  claim if succeeds { result.statistic.is_finite() and result.p_value.is_finite() }

  @test_dropping(@regression.trend_places(), ["trend"], effect)
}

// Tests whether the seasons, taken together, help predict the effect. The test's cause is
// "seasons".
pub fn Model.test_seasons(self, effect: Str) -> PredictionTest fails Problem {
  claim if succeeds { result.statistic.is_finite() and result.p_value.is_finite() }

  @test_dropping(@regression.season_places(), ["seasons"], effect)
}

// Compares the effect's equation with one that leaves out these predictors.
fn Model.test_dropping(self, dropped: [Int], causes: [Text], effect: Str) -> PredictionTest {
  to = position(@order, effect)
  if dropped.is_empty() { fail Problem.nothing_to_test }

  @test_gain(@regression.explained_only_by(dropped, [to])[0], dropped.size, causes, to)
}

// Tests `count` predictors that take `gain` off a series' sum of squared residuals.
fn Model.test_gain(self, gain: F64, count: Size, causes: [Text], to: Int) -> PredictionTest {
  variance = math.sum_of(@dynamics.impacts, impact => impact[to] * impact[to])
  statistic = finite(gain / F64(count) / variance)
  degrees = @regression.degrees_of_freedom()
  PredictionTest {
    causes,
    effect: @order[to],
    statistic,
    numerator_degrees: count,
    denominator_degrees: degrees,
    p_value: finite(distributions.f_tail(statistic, count, degrees)),
  }
}

// Tests each series against each other one, by cause and then by effect, in the stated order. A
// model of lag 0 uses no series' past, so it has no tests.
pub fn Model.prediction_tests(self) -> List<PredictionTest> fails Problem {
  claim if succeeds {
    every test in result { test.statistic.is_finite() and test.p_value.is_finite() }
  }

  var tests = List<PredictionTest>()
  if @lag == 0 { return tests }
  effects = List.filled_by(@order.size, to => to)
  for from, cause in @order {
    // One fit without the cause serves all its effects.
    for to, gain in @regression.explained_only_by(@regression.past_places(from), effects) {
      if from != to { tests.push(@test_gain(gain, @lag, [cause], to)) }
    }
  }

  tests
}

// Returns how much each effect's sum of squared residuals would grow without these predictors.
fn Regression.explained_only_by(self, dropped: [Int], effects: [Int]) -> List<F64> {
  @triangle.explained_only_by(dropped, @predictor_count(@lag), effects.map(to => @outcome(to)))
}
