// Tests which series help predict which. This is known as Granger causality.

part of autoregression

// An F test of the hypothesis that the causes' past adds nothing to the effect's equation. A small
// p-value is evidence that it does help, given the past of all the other series.
pub data PredictionTest {
  causes: List<Text>,
  effect: Text,
  statistic: F64,
  numerator_degrees: Int,
  denominator_degrees: Int,
  p_value: F64,
}

// Tests whether the causes, taken together, help predict the effect. A cause is a series or an
// input, with all its delays.
pub fn Model.test_prediction(self, causes: [Text], effect: Str) -> PredictionTest fails Problem {
  claim if succeeds { result.statistic.is_finite() and result.p_value.is_finite() }

  refuse_repeats(causes)
  var dropped = List<Int>()
  for cause in causes {
    if @known.inputs.any(input => input.name == cause) {
      dropped.extend(@known.input_columns(cause))
    } else {
      from = position(@order, cause)
      for delay in 1..=@lag { dropped.push(@regression.predictor(from, delay)) }
    }
  }

  @test_dropping(dropped, causes, effect)
}

// Tests whether the trend helps predict the effect. The test's cause is "trend".
pub fn Model.test_trend(self, effect: Str) -> PredictionTest fails Problem {
  claim if succeeds { result.statistic.is_finite() and result.p_value.is_finite() }

  @test_dropping(@known.trend_columns(), ["trend"], effect)
}

// Tests whether the seasons, taken together, help predict the effect. The test's cause is
// "seasons".
pub fn Model.test_seasons(self, effect: Str) -> PredictionTest fails Problem {
  claim if succeeds { result.statistic.is_finite() and result.p_value.is_finite() }

  @test_dropping(@known.season_columns(), ["seasons"], effect)
}

// Compares the effect's equation with one that leaves out these predictors.
fn Model.test_dropping(self, dropped: [Int], causes: [Text], effect: Str) -> PredictionTest {
  to = position(@order, effect)
  if dropped.is_empty() { fail Problem.nothing_to_test }

  gain = @regression.explained_only_by(dropped, to) / F64(dropped.size)
  variance = math.sum_of(@dynamics.impacts, impact => impact[to] * impact[to])
  statistic = finite(gain / variance)
  degrees = @regression.degrees_of_freedom()
  PredictionTest {
    causes,
    effect,
    statistic,
    numerator_degrees: dropped.size,
    denominator_degrees: degrees,
    p_value: finite(distributions.f_tail(statistic, dropped.size, degrees)),
  }
}

// Tests each series against each other one, by cause and then by effect, in the stated order. A
// model of lag 0 uses no series' past, so it has no tests.
pub fn Model.prediction_tests(self) -> List<PredictionTest> fails Problem {
  claim if succeeds {
    every test in result { test.statistic.is_finite() and test.p_value.is_finite() }
  }

  var tests = List<PredictionTest>()
  if @lag == 0 { return tests }
  for cause in @order {
    for effect in @order {
      if cause != effect { tests.push(@test_prediction([cause], effect)) }
    }
  }

  tests
}

// Returns how much a series' sum of squared residuals would grow without these predictors.
//
// Their rows of the triangle's inverse span the directions that no other predictor reaches. So the
// answer is the squared length of the series in those directions, which takes no second fit, and no
// subtraction of two sums that are nearly equal.
fn Regression.explained_only_by(self, dropped: [Int], series: Int) -> F64 {
  size = @predictor_count(@lag)
  var columns = dropped.map(predictor => {
    @triangle.coordinates(List.filled_by(size, at => if at == predictor { 1.0 } else { 0.0 }))
  })

  columns.push(copy @triangle.columns[@outcome(series)][..size])
  explained = copy Triangle.of(columns).columns[dropped.size][..dropped.size]
  math.dot(explained, explained)
}
