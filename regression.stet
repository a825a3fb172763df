// Regresses every series on the known terms and the recent past of all of them.

part of autoregression

// Rows are factored this many at a time, so that they stay in the cache, and the lagged copies of a
// long series are never all in memory.
const block_rows = 256

// The periods whose values a regression explains. Periods count from 0.
pub data Rows { first: Size, count: Size }

// Returns the period after the last row.
fn Rows.end(self) -> Int { @first + @count }

// The triangle has one column for each of `columns`, which columns.stet describes.
type Regression {
  columns: List<Column>,
  lag: Size,
  known_count: Size,
  series_count: Size,
  rows: Rows,
  triangle: Triangle,
}

// Returns the longest lag that there are enough periods for. Each step of lag adds a predictor
// for every series, and past the longest delay it uses up a row. There also has to be a row to
// spare for every series, or their shocks couldn't be told apart.
pub fn Dataset.longest_lag(self) -> Int {
  spare = @periods - @known.terms.size - @order.size
  min(spare / (@order.size + 1), (spare - @known.longest_delay) / @order.size)
}

// There are as many rows as one equation has coefficients, and one more for each series.
spec fn Dataset.has_rows_for(self, lag: Int) -> Bool {
  @periods - max(lag, @known.longest_delay) >= @known.terms.size + lag * @order.size + @order.size
}

// Uses every period that has `lag` periods before it, and enough for every input's delay.
fn Dataset.regress(self, lag: Size) -> Regression {
  claim if succeeds { result.lag == lag and result.series_count == @order.size }
  claim if succeeds { result.explains(self, first: max(lag, @known.longest_delay)) }

  // An outcome's place is worked out and not looked up, so it has to agree with the list.
  claim if succeeds {
    every at, column in result.columns {
      if column.source is :series(series, 0) { at == result.outcome(series) }
    }
  }

  if lag > @longest_lag() {
    fail Problem.lag_too_long(LagLimit { lag, longest: @longest_lag() })
  }

  first = max(lag, @known.longest_delay)
  columns = @columns(lag)
  triangle = @factor(columns, first)
  regression = Regression {
    columns,
    lag,
    known_count: @known.terms.size,
    series_count: @order.size,
    rows: Rows { first, count: @periods - first },
    triangle,
  }

  @refuse_redundant(regression)
  regression
}

// Returns the triangle of these columns, over the periods from `first` on.
fn Dataset.factor(self, columns: [Column], first: Size) -> Triangle {
  proved require @can_reach(columns, first)

  claim @fills(result.absorbed, columns, first, @periods)

  var triangle = Triangle(columns.size)
  var start = first
  while start < @periods {
    // The triangle has taken in every row before `start`, and no other.
    invariant first <= start <= @periods and @fills(triangle.absorbed, columns, first, start)

    end = min(start + block_rows, @periods)
    triangle.absorb(@block(columns, start, end))
    start = end
  }

  triangle
}

// Returns the rows of the periods from `start` up to `end`, column by column.
fn Dataset.block(self, columns: [Column], start: Int, end: Int) -> List<List<F64>> {
  proved require start <= end <= @periods and @can_reach(columns, start)

  claim @fills(result, columns, start, end)

  columns.map(column => match column.source {
    :known(term) => List.filled_by(end - start, row => @known.value(term, start + row))
    :series(series, delay) => copy @scaled[series][start - delay..end - delay]
  })
}

// The block holds these columns' values, over the periods from `start` up to `end`.
spec fn Dataset.fills(self, block: [List<F64>], columns: [Column], start: Int, end: Int) -> Bool {
  end <= @periods
    and @can_reach(columns, start)
    and block.size == columns.size
    and (every values in block { values.size == end - start })
    and every at, column in columns {
      every row, value in block[at] {
        match column.source {
          :known(term) => @known.gives(term, start + row, value)
          :series(series, delay) => identical(value, @scaled[series][start + row - delay])
        }
      }
    }
}

// Period `start` isn't past the data's end, and every series' column has a value for it.
spec fn Dataset.can_reach(self, columns: [Column], start: Int) -> Bool {
  start <= @periods and every column in columns {
    if column.source is :series(series, delay) { 0 <= series < @order.size and delay <= start }
  }
}

// The regression has one row for each period from `first` on, and no other. Each row holds the
// known terms, that period's values, and those of the `lag` periods before it.
spec fn Regression.explains(self, dataset: Dataset, first: Int) -> Bool {
  @rows.first == first
    and @rows.count == dataset.periods - first
    and identical(@columns, dataset.columns(@lag))
    and dataset.fills(@triangle.absorbed, @columns, first, dataset.periods)
}

// Refuses a column that the ones before it explain so well that what's left could be rounding. Its
// weights, or its shock, would mean nothing.
fn Dataset.refuse_redundant(self, regression: Regression) {
  proved require @can_reach(regression.columns, regression.rows.first)

  redundant =
    first_redundant(regression.triangle, regression.centers(), regression.rows) else return
  if @wild_cause(regression, redundant) is some(at) { fail Problem.wild_value(at) }
  match regression.columns[redundant].source {
    :series(series, _) => fail Problem.redundant_series(@order[series])
    :known(:input(input, _)) => fail Problem.redundant_input(@known.inputs[input].name)

    // With a row for each coefficient, the trend and the seasons can always be told apart.
    :known(_) => panic("only inputs and series can be redundant")
  }
}

fn Regression.degrees_of_freedom(self) -> Int { @rows.count - @predictor_count(@lag) }

// Returns the constant in a series' equation, and then the weight of each other predictor.
fn Regression.weights(self, series: Int) -> List<F64> {
  @triangle.regress(@outcome(series), @predictor_count(@lag))
}

// Returns the triangle of what the predictors up to `lag` leave unexplained in each series.
fn Regression.residuals(self, lag: Size) -> Triangle {
  @triangle.residuals(@outcome(0), @predictor_count(lag))
}

// Returns each shock's immediate effect on every series. That's the Cholesky factor of the
// residuals' covariance, which the triangle already holds, so the covariance is never formed.
fn Regression.impacts(self) -> List<List<F64>> {
  claim result.size == @series_count and runs_forward(result)

  divisor = F64(@degrees_of_freedom()).sqrt()
  List.filled_by(@series_count, shock => List.filled_by(@series_count, series => {
    if series < shock { return 0.0 }
    @triangle.columns[@outcome(series)][@outcome(shock)] / divisor
  }))
}

// No shock has an immediate effect on a series before its own.
spec fn runs_forward(impacts: [List<F64>]) -> Bool {
  every shock, impact in impacts {
    impact.size == impacts.size and every series in 0..shock { impact[series] == 0.0 }
  }
}
