// Forecasts all the series together.

part of autoregression

// The numbers are in scaled units, by period and then by series.
pub type Forecast {
  pub readonly order: List<Text>,
  scales: List<Scale>,
  means: List<List<F64>>,
  covariances: List<List<List<F64>>>,

  // An input that has no plan. If there is one, there are no numbers to read.
  unplanned: Text? = none,
}

// The error counts the shocks that are still to come, and takes the fitted equations as exact.
pub data Estimate { mean: F64, standard_error: F64 }

pub type Coverage = distributions.Coverage

// Forecasts the periods that follow the data. If the model has inputs, use `forecast_with`, or
// reading the forecast fails with :missing_from_plan. This call can't fail itself, since programs
// without inputs may use it where no failure is allowed.
pub fn Model.forecast(self, periods: Size) -> Forecast {
  if @known.inputs.first() is some(input) {
    return Forecast {
      order: @order,
      scales: @scales,
      means: [],
      covariances: [],
      unplanned: input.name,
    }
  }

  @forecast_from([], periods)
}

// Forecasts the periods that follow the data, given one value of each input for each of them. The
// plan is taken as certain.
pub fn Model.forecast_with(self, periods: Size, plan: [Series]) -> Forecast fails Problem {
  refuse_repeats(plan.map(each => each.name))
  for each in plan { _ = @known.input_position(each.name) }
  @forecast_from(@known.inputs.map(input => input.planned(plan, @rows.end(), periods)), periods)
}

// Returns the input's scaled values in the plan, for the periods from `first` on.
fn KnownInput.planned(self, plan: [Series], first: Int, periods: Size) -> List<F64> {
  own = plan.first_where(each => each.name == @name) else fail Problem.missing_from_plan(@name)
  if own.values.size != periods {
    fail Problem.wrong_plan_length(PlanLength { input: @name, values: own.values.size, periods })
  }

  if own.values.find_where(value => not value.is_finite()) is some(at) {
    fail Problem.not_finite(Observation { series: @name, period: first + at })
  }

  own.values.map(value => @scale.scaled(value))
}

// `coming` has each input's scaled values for those periods.
fn Model.forecast_from(self, coming: [List<F64>], periods: Size) -> Forecast {
  // `drive` would do for both, but it rounds differently, and rule 8 in NOTES.md keeps the digits.
  means = if @known.is_only_constant() {
    @dynamics.project(@regression.state_after(@recent), periods)
  } else {
    @drive(@recent, @known.rows(@rows.end(), periods, coming))
  }

  Forecast { order: @order, scales: @scales, means, covariances: @error_covariances(periods) }
}

fn Model.error_covariances(self, periods: Size) -> List<List<List<F64>>> {
  count = @order.size
  responses = @dynamics.responses(periods)

  // Each further period adds the errors of one more round of shocks.
  var covariance = List.filled(count, List.filled(count, 0.0))
  var covariances = List<List<List<F64>>>()
  for period in 0..periods {
    for of_shock in responses {
      moves = of_shock[period]
      for series, move in moves { add_multiple(edit covariance[series], move, moves) }
    }

    covariances.push(covariance)
  }

  covariances
}

// Returns one series' forecasts, starting with the period after the data.
pub fn Forecast.path(self, series: Str) -> List<Estimate> fails Problem {
  claim if succeeds {
    every each in result { each.mean.is_finite() and each.standard_error.is_finite() }
  }

  @refuse_unplanned()
  at = position(@order, series)
  List.filled_by(@means.size, period => Estimate {
    mean: finite(@scales[at].level(@means[period][at])),
    standard_error: finite(@covariances[period][at][at].sqrt() * @scales[at].unit),
  })
}

// Returns the covariance of two series' forecast errors in each period.
pub fn Forecast.covariance(self, first: Str, second: Str) -> List<F64> fails Problem {
  claim if succeeds { are_finite(result) }

  @refuse_unplanned()
  a = position(@order, first)
  b = position(@order, second)
  exponent = @scales[a].exponent + @scales[b].exponent
  @covariances.map(matrix => finite(matrix[a][b].ldexp(exponent)))
}

fn Forecast.refuse_unplanned(self) {
  if @unplanned is some(input) { fail Problem.missing_from_plan(input) }
}

// Returns the low and high ends of the range that holds the outcome with this probability, if the
// shocks are normally distributed.
pub fn Estimate.interval(self, coverage: Coverage = 0.95) -> (F64, F64) fails Problem {
  claim if succeeds { result.0.is_finite() and result.1.is_finite() }

  reach = distributions.normal_half_width(coverage) * @standard_error
  (finite(@mean - reach), finite(@mean + reach))
}
