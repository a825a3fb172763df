// Regresses every series on the known terms and the recent past of all of them.

part of autoregression

// Rows are factored this many at a time, so that they stay in the cache, and the lagged copies of a
// long series are never all in memory.
const block_rows = 256

// The periods whose values a regression explains. Periods count from 0.
pub data Rows { first: Size, count: Size }

// Returns the period after the last row.
fn Rows.end(self) -> Int { @first + @count }

// The columns are the known terms, every series one period back, every series two periods back, and
// so on up to `lag`. Those are the predictors. Last comes every series in the row's own period.
type Regression { lag: Size, known_count: Size, series_count: Size, rows: Rows, triangle: Triangle }

// A series as it was `delay` periods before a row's own.
type Term { series: Int, delay: Int }

// Returns the longest lag that there are enough periods for. Each step of lag adds a predictor
// for every series, and past the longest delay it uses up a row. There also has to be a row to
// spare for every series, or their shocks couldn't be told apart.
pub fn Dataset.longest_lag(self) -> Int {
  spare = @periods - @known.terms.size - @order.size
  min(spare / (@order.size + 1), (spare - @known.longest_delay) / @order.size)
}

// There are as many rows as one equation has coefficients, and one more for each series.
spec fn Dataset.has_rows_for(self, lag: Int) -> Bool {
  @periods - max(lag, @known.longest_delay) >= @known.terms.size + lag * @order.size + @order.size
}

// Uses every period that has `lag` periods before it, and enough for every input's delay.
fn Dataset.regress(self, lag: Size) -> Regression {
  claim if succeeds { result.lag == lag and result.series_count == @order.size }
  claim if succeeds { result.explains(self, first: max(lag, @known.longest_delay)) }

  if lag > @longest_lag() {
    fail Problem.lag_too_long(LagLimit { lag, longest: @longest_lag() })
  }

  first = max(lag, @known.longest_delay)
  rows = Rows { first, count: @periods - first }
  terms = @terms(lag)
  triangle = @factor(terms, rows.first)
  @refuse_redundant(terms, triangle, rows)
  Regression { lag, known_count: @known.terms.size, series_count: @order.size, rows, triangle }
}

// Returns the triangle of the known terms and these ones, over the periods from `first` on.
fn Dataset.factor(self, terms: [Term], first: Size) -> Triangle {
  proved require first <= @periods and @can_reach(terms, first)

  claim @fills(result.absorbed, terms, first, @periods)

  var triangle = Triangle(@known.terms.size + terms.size)
  var start = first
  while start < @periods {
    // The triangle has taken in every row before `start`, and no other.
    invariant first <= start <= @periods and @fills(triangle.absorbed, terms, first, start)

    end = min(start + block_rows, @periods)
    triangle.absorb(@block(terms, start, end))
    start = end
  }

  triangle
}

// Returns the rows of the periods from `start` up to `end`, column by column.
fn Dataset.block(self, terms: [Term], start: Int, end: Int) -> List<List<F64>> {
  proved require start <= end <= @periods and @can_reach(terms, start)

  claim @fills(result, terms, start, end)

  var block =
    @known.terms.map(term => List.filled_by(end - start, row => @known.value(term, start + row)))
  for term in terms {
    block.push(copy @scaled[term.series][start - term.delay..end - term.delay])
  }

  block
}

// The columns are the known terms and these ones, over the periods from `start` up to `end`.
spec fn Dataset.fills(self, columns: [List<F64>], terms: [Term], start: Int, end: Int) -> Bool {
  end <= @periods
    and @can_reach(terms, start)
    and columns.size == @known.terms.size + terms.size
    and (every column in columns { column.size == end - start })
    and (every at, term in @known.terms {
      every row, value in columns[at] { @known.gives(term, start + row, value) }
    })
    and every at, term in terms {
      every row, value in columns[@known.terms.size + at] {
        identical(value, @scaled[term.series][start + row - term.delay])
      }
    }
}

// Each term has a value in period `start`.
spec fn Dataset.can_reach(self, terms: [Term], start: Int) -> Bool {
  every term in terms { 0 <= term.series < @order.size and 0 <= term.delay <= start }
}

// The regression has one row for each period from `first` on, and no other. Each row holds the
// known terms, that period's values, and those of the `lag` periods before it.
spec fn Regression.explains(self, dataset: Dataset, first: Int) -> Bool {
  @rows.first == first
    and @rows.count == dataset.periods - first
    and dataset.fills(@triangle.absorbed, dataset.terms(@lag), first, dataset.periods)
}

// Returns what's in each column after the known terms.
fn Dataset.terms(self, lag: Size) -> List<Term> {
  // Every series is there once for each delay up to `lag`, and its own period comes last.
  claim result.size == (lag + 1) * @order.size
  claim every at, term in result {
    0 <= term.series < @order.size
      and 0 <= term.delay <= lag
      and at == (if term.delay == 0 { lag } else { term.delay - 1 }) * @order.size + term.series
  }

  count = @order.size
  List.filled_by((lag + 1) * count, at => {
    Term { series: at % count, delay: if at < lag * count { at / count + 1 } else { 0 } }
  })
}

// Refuses a term that the ones before it explain so well that what's left could be rounding. Its
// weights, or its shock, would mean nothing.
fn Dataset.refuse_redundant(self, terms: [Term], triangle: Triangle, rows: Rows) {
  proved require rows.first <= @periods and @can_reach(terms, rows.first)

  column = first_redundant(triangle, centers(@known, @scales, terms.size), rows) else return
  if @wild_cause(terms, triangle, rows, column) is some(at) { fail Problem.wild_value(at) }
  if column >= @known.terms.size {
    fail Problem.redundant_series(@order[terms[column - @known.terms.size].series])
  }

  // With a row for each coefficient, the trend and the seasons can always be told apart.
  :input(input, _) = @known.terms[column] else panic("only inputs and series can be redundant")
  fail Problem.redundant_input(@known.inputs[input].name)
}

// Returns what was subtracted from each column after the constant, as far as the first `count` that
// hold series.
fn centers(known: Known, scales: [Scale], count: Size) -> List<F64> {
  known.terms[1..].map(term => known.scale(term).center)
    + List.filled_by(count, slot => scales[slot % scales.size].center)
}

// Counts the predictors that reach back no further than `lag`.
fn Regression.predictor_count(self, lag: Size) -> Int { @known_count + lag * @series_count }

// Returns the column of a series, `delay` periods back.
fn Regression.predictor(self, series: Int, delay: Int) -> Int {
  @known_count + (delay - 1) * @series_count + series
}

// Returns the column of a series in the row's own period.
fn Regression.outcome(self, series: Int) -> Int { @predictor_count(@lag) + series }

fn Regression.degrees_of_freedom(self) -> Int { @rows.count - @predictor_count(@lag) }

// Returns the constant in a series' equation, and then the weight of each other predictor.
fn Regression.weights(self, series: Int) -> List<F64> {
  @triangle.regress(@outcome(series), @predictor_count(@lag))
}

// Returns the triangle of what the predictors up to `lag` leave unexplained in each series.
fn Regression.residuals(self, lag: Size) -> Triangle {
  @triangle.residuals(@outcome(0), @predictor_count(lag))
}

// Returns each shock's immediate effect on every series. That's the Cholesky factor of the
// residuals' covariance, which the triangle already holds, so the covariance is never formed.
fn Regression.impacts(self) -> List<List<F64>> {
  claim result.size == @series_count and runs_forward(result)

  divisor = F64(@degrees_of_freedom()).sqrt()
  List.filled_by(@series_count, shock => List.filled_by(@series_count, series => {
    if series < shock { return 0.0 }
    @triangle.columns[@outcome(series)][@outcome(shock)] / divisor
  }))
}

// No shock has an immediate effect on a series before its own.
spec fn runs_forward(impacts: [List<F64>]) -> Bool {
  every shock, impact in impacts {
    impact.size == impacts.size and every series in 0..shock { impact[series] == 0.0 }
  }
}
