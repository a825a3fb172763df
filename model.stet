// A fitted system, and its equations.

part of autoregression

pub type Model {
  pub readonly order: List<Text>,
  pub readonly lag: Size,
  pub readonly rows: Rows,

  // The moduli of the companion matrix's eigenvalues, largest first. Each is the factor by which
  // one pattern of movement grows or shrinks in a period.
  pub readonly root_moduli: List<F64>,

  // A generous estimate of how far rounding could have moved a root that's near 1.
  pub readonly root_error: F64,
  scales: List<Scale>,
  known: Known,
  regression: Regression,
  column_errors: List<F64>,
  dynamics: Dynamics,

  // The predictors of the first period after the data, but for the known terms.
  recent: List<F64>,
}
  claim @dynamics.impacts.size == @order.size
  claim every modulus in @root_moduli { modulus.is_finite() and modulus <= @root_moduli[0] }
  claim @root_moduli.size == @order.size * @lag  // No root is left out.
  claim @root_error.is_finite()
  claim @known.ends_at(@rows.first + @rows.count)

// Regresses each series on the known terms and the last `lag` values of all the series, by least
// squares.
pub fn Dataset.fit(self, lag: Size) -> Model fails Problem {
  claim if succeeds { result.order == @order and result.lag == lag }
  claim if succeeds {
    result.regression.explains(self, first: max(lag, @known.longest_delay))
      and result.rows == result.regression.rows
  }

  // A plan is checked against the model's inputs, so those have to be the dataset's.
  claim if succeeds {
    result.known.inputs.size == @known.inputs.size
      and every at, input in @known.inputs { result.known.inputs[at].name == input.name }
  }

  claim (fails :lag_too_long(_)) == not @has_rows_for(lag)

  regression = @regress(lag)
  dynamics = Dynamics.of(regression)
  recent = regression.columns.filter_map(column => match column.source {
    :series(series, delay) if delay > 0 => some(@scaled[series][@periods - delay])
    else => none
  })

  roots = dynamics.roots()
  column_errors = regression.column_errors()
  Model {
    order: @order,
    lag,
    rows: regression.rows,
    root_moduli: roots.moduli,
    root_error: finite(regression.root_error(roots, column_errors, recent, dynamics)),
    scales: @scales,
    known: @known.since(@periods),
    regression,
    column_errors,
    dynamics,
    recent,
  }
}

// Returns the constant in a series' equation.
pub fn Model.constant(self, series: Str) -> F64 fails Problem {
  claim if succeeds { result.is_finite() }

  at = position(@order, series)
  weights = @regression.weights(at)

  // The other predictors were centered, which moved part of them into the constant.
  shift = math.dot(weights[1..], @regression.centers()[1..weights.size])
  finite(@scales[at].level(weights[0] - shift))
}

// Returns the weight of the period's number in a series' equation.
pub fn Model.trend(self, series: Str) -> F64 fails Problem {
  claim if succeeds { result.is_finite() }

  @weights_at(@regression.trend_places(), series)[0]
}

// Returns each season's offset from season 0 in a series' equation, starting with that one's own 0.
pub fn Model.season_offsets(self, series: Str) -> List<F64> fails Problem {
  claim if succeeds { are_finite(result) }

  [0.0] + @weights_at(@regression.season_places(), series)
}

// Returns the weights of an input's values in the effect's equation, from the same period back.
pub fn Model.input_coefficients(self, input: Str, effect: Str) -> List<F64> fails Problem {
  claim if succeeds { are_finite(result) }

  @weights_at(@regression.input_places(@known.input_position(input)), effect)
}

// Returns the weights of the cause's past values in the effect's equation, from one period back.
pub fn Model.coefficients(self, cause: Str, effect: Str) -> List<F64> fails Problem {
  claim if succeeds { are_finite(result) }

  @weights_at(@regression.past_places(position(@order, cause)), effect)
}

// Returns the weights of some of the predictors in a series' equation, in the user's units.
fn Model.weights_at(self, places: [Int], series: Str) -> List<F64> {
  to = position(@order, series)
  weights = @regression.weights(to)
  places.map(at => {
    finite(weights[at].ldexp(@scales[to].exponent - @regression.columns[at].scale.exponent))
  })
}
