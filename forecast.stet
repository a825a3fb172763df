// Forecasts all the series together.

part of autoregression

// The numbers are in scaled units, by period and then by series.
pub type Forecast {
  pub readonly order: List<Text>,
  scales: List<Scale>,
  means: List<List<F64>>,
  covariances: List<List<List<F64>>>,

  // An input that has no plan. If there is one, there are no numbers to read.
  unplanned: Text? = none,
}

// The error counts the shocks that are still to come, and takes the fitted equations as exact.
pub data Estimate { mean: F64, standard_error: F64 }

pub type Coverage = distributions.Coverage

// Forecasts the periods that follow the data. If the model has inputs, use `forecast_with`, or
// reading the forecast fails with :missing_from_plan. This call can't fail itself, since programs
// without inputs may use it where no failure is allowed.
pub fn Model.forecast(self, periods: Size) -> Forecast {
  if @known.inputs.first() is some(input) {
    return Forecast {
      order: @order,
      scales: @scales,
      means: [],
      covariances: [],
      unplanned: input.name,
    }
  }

  @forecast_from([], periods)
}

// Forecasts the periods that follow the data, given one value of each input for each of them. The
// plan is taken as certain.
pub fn Model.forecast_with(self, periods: Size, plan: [Series]) -> Forecast fails Problem {
  claim succeeds == is_plan_for(plan, @known.inputs, periods)

  @forecast_from(@known.planned(plan, @rows.end(), periods), periods)
}

// Returns each input's scaled values in the plan, for the periods from `first` on.
fn Known.planned(self, plan: [Series], first: Int, periods: Size) -> List<List<F64>> {
  claim succeeds == is_plan_for(plan, @inputs, periods)
  claim if succeeds {
    result.size == @inputs.size
      and every at, input in @inputs { input.takes(result[at], plan, periods) }
  }

  refuse_repeats(plan.map(each => each.name))
  for at, each in plan {
    invariant every seen in plan[..at] {
      any input in @inputs { input.name == seen.name }
    }

    _ = @input_position(each.name)
  }

  var coming = List<List<F64>>()
  for at, input in @inputs {
    invariant coming.size == at
      and every done in 0..at { @inputs[done].takes(coming[done], plan, periods) }

    coming.push(input.planned(plan, first, periods))
  }

  coming
}

// `scaled` is what the plan gives this input, which is a finite value for each period.
spec fn KnownInput.takes(self, scaled: [F64], plan: [Series], periods: Int) -> Bool {
  any each in plan {
    each.name == @name
      and each.values.size == periods
      and are_finite(each.values)
      and identical(scaled, each.values.map(value => value / @scale.unit - @scale.center))
  }
}

// The plan names each input once and nothing else, with a finite value for each period.
spec fn is_plan_for(plan: [Series], inputs: [KnownInput], periods: Int) -> Bool {
  (every input in inputs {
    any each in plan { each.name == input.name }
  })
    and every at, each in plan {
      each.values.size == periods
        and are_finite(each.values)
        and (any input in inputs { input.name == each.name })
        and every earlier in 0..at { plan[earlier].name != each.name }
    }
}

fn KnownInput.planned(self, plan: [Series], first: Int, periods: Size) -> List<F64> {
  claim if succeeds { @takes(result, plan, periods) }

  own = plan.first_where(each => each.name == @name) else fail Problem.missing_from_plan(@name)
  if own.values.size != periods {
    fail Problem.wrong_plan_length(PlanLength { input: @name, values: own.values.size, periods })
  }

  if own.values.find_where(value => not value.is_finite()) is some(at) {
    fail Problem.not_finite(Observation { series: @name, period: first + at })
  }

  own.values.map(value => @scale.scaled(value))
}

// `coming` has each input's scaled values for those periods.
fn Model.forecast_from(self, coming: [List<F64>], periods: Size) -> Forecast {
  // With only a constant, the transition is enough. `drive` would do for both kinds of study, but
  // it rounds differently, and would move the last digits of these forecasts.
  means = if @regression.has_only_constant() {
    @dynamics.project(@regression.state_after(@recent), periods)
  } else {
    @drive(@recent, @known.rows(@rows.end(), periods, coming))
  }

  Forecast { order: @order, scales: @scales, means, covariances: @error_covariances(periods) }
}

fn Model.error_covariances(self, periods: Size) -> List<List<List<F64>>> {
  count = @order.size
  responses = @dynamics.responses(periods)

  // Each further period adds the errors of one more round of shocks.
  var covariance = List.filled(count, List.filled(count, 0.0))
  var covariances = List<List<List<F64>>>()
  for period in 0..periods {
    for of_shock in responses {
      moves = of_shock[period]
      for series, move in moves { add_multiple(edit covariance[series], move, moves) }
    }

    covariances.push(covariance)
  }

  covariances
}

// Returns one series' forecasts, starting with the period after the data.
pub fn Forecast.path(self, series: Str) -> List<Estimate> fails Problem {
  claim if succeeds {
    every each in result { each.mean.is_finite() and each.standard_error.is_finite() }
  }

  claim if succeeds {
    result.size == @means.size and every period, each in result {
      identical(some(each.mean), @mean_of(series, period))
        and identical(some(each.standard_error), @error_of(series, period))
    }
  }

  @refuse_unplanned()
  at = position(@order, series)
  List.filled_by(@means.size, period => Estimate {
    mean: finite(@scales[at].level(@means[period][at])),
    standard_error: finite(@covariances[period][at][at].sqrt() * @scales[at].unit),
  })
}

spec fn Forecast.mean_of(self, series: Str, period: Int) -> F64? {
  at = try @order.find_where(name => name == series)
  scale = try @scales.get(at)
  ((try @means.get(period)?.get(at)) + scale.center) * scale.unit
}

spec fn Forecast.error_of(self, series: Str, period: Int) -> F64? {
  at = try @order.find_where(name => name == series)
  scale = try @scales.get(at)
  (try @covariances.get(period)?.get(at)?.get(at)).sqrt() * scale.unit
}

// Returns the covariance of two series' forecast errors in each period.
pub fn Forecast.covariance(self, first: Str, second: Str) -> List<F64> fails Problem {
  claim if succeeds { are_finite(result) }

  @refuse_unplanned()
  a = position(@order, first)
  b = position(@order, second)
  exponent = @scales[a].exponent + @scales[b].exponent
  @covariances.map(matrix => finite(matrix[a][b].ldexp(exponent)))
}

fn Forecast.refuse_unplanned(self) {
  if @unplanned is some(input) { fail Problem.missing_from_plan(input) }
}

// Returns the low and high ends of the range that holds the outcome with this probability, if the
// shocks are normally distributed.
pub fn Estimate.interval(self, coverage: Coverage = 0.95) -> (F64, F64) fails Problem {
  claim if succeeds { result.0.is_finite() and result.1.is_finite() }

  reach = distributions.normal_half_width(coverage) * @standard_error
  (finite(@mean - reach), finite(@mean + reach))
}
