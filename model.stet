// A fitted system, and its equations.

part of autoregression

pub type Model {
  pub readonly order: List<Text>,
  pub readonly lag: Size,
  pub readonly rows: Rows,
  scales: List<Scale>,

  // These are in scaled units. A series' slopes are the weights of every series one period back,
  // then of every series two periods back, and so on.
  constants: List<F64>,
  slopes: List<List<F64>>,
}

// Regresses each series on a constant and the last `lag` values of all of them, by least squares.
pub fn Dataset.fit(self, lag: Size) -> Model fails Problem {
  regression = @regress(lag)
  weights = List.filled_by(@order.size, series => regression.weights(series))
  Model {
    order: @order,
    lag,
    rows: regression.rows,
    scales: @scales,
    constants: weights.map(each => each[0]),
    slopes: weights.map(each => copy each[1..]),
  }
}

// Returns the constant in a series' equation.
pub fn Model.constant(self, series: Str) -> F64 fails Problem {
  at = position(@order, series)
  centers = List.filled_by(@slopes[at].size, slot => @scales[slot % @order.size].center)
  finite(@scales[at].level(@constants[at] - math.dot(@slopes[at], centers)))
}

// Returns the weights of the cause's past values in the effect's equation, from one period back.
pub fn Model.coefficients(self, cause: Str, effect: Str) -> List<F64> fails Problem {
  from = position(@order, cause)
  to = position(@order, effect)
  ratio = @scales[to].unit / @scales[from].unit
  List.filled_by(@lag, back => finite(@slopes[to][back * @order.size + from] * ratio))
}
