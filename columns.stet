// What each column of a regression holds, and where to find it.
//
// The known terms come first, starting with the constant. Then comes every series one period back,
// every series two periods back, and so on up to the lag. Those are the predictors. Last come the
// outcomes, which are every series in the row's own period.
//
// A column's place is its index in that order. A list of the columns' weights, centers or errors is
// in the same order, and always starts with the constant's.

part of autoregression

type Column { source: Source, scale: Scale }

// A series has its place in the stated order, and how many periods back the column looks.
type Source = known(KnownTerm) | series(Int, Size)

fn Dataset.columns(self, lag: Size) -> List<Column> {
  spec first = @known.terms.size

  // Every known term is there once, and every series once for each delay up to `lag`.
  claim result.size == first + (lag + 1) * @order.size
  claim every at, column in result {
    match column.source {
      :known(term) => at < first and term == @known.terms[at]
      :series(series, delay) => 0 <= series < @order.size
        and delay <= lag
        and at == first + (if delay == 0 { lag } else { delay - 1 }) * @order.size + series
    }
  }

  count = @order.size
  @known.terms.map(term => Column { source: :known(term), scale: @known.scale(term) })
    + List.filled_by((lag + 1) * count, at => {
      delay = if at < lag * count { at / count + 1 } else { 0 }
      Column { source: :series(at % count, delay), scale: @scales[at % count] }
    })
}

// Returns what was subtracted from each column.
fn Regression.centers(self) -> List<F64> { @columns.map(column => column.scale.center) }

// Counts the predictors that reach back no further than `lag`.
fn Regression.predictor_count(self, lag: Size) -> Int { @known_count + lag * @series_count }

// Returns the place of a series in the row's own period.
fn Regression.outcome(self, series: Int) -> Int { @predictor_count(@lag) + series }

fn Regression.places_where(self, is_wanted: fn(Source) -> Bool) -> List<Int> {
  var places = List<Int>()
  for at, column in @columns {
    if is_wanted(column.source) { places.push(at) }
  }

  places
}

fn Regression.trend_places(self) -> List<Int> {
  places = @places_where(source => source is :known(:trend))
  if places.is_empty() { fail Problem.no_trend }
  places
}

fn Regression.season_places(self) -> List<Int> {
  places = @places_where(source => source is :known(:season(_)))
  if places.is_empty() { fail Problem.no_seasons }
  places
}

// Returns the places of an input's values, from the same period back.
fn Regression.input_places(self, input: Int) -> List<Int> {
  @places_where(source => source is :known(:input(at, _)) and at == input)
}

// Returns the places of a series' past values, from one period back.
fn Regression.past_places(self, series: Int) -> List<Int> {
  @places_where(source => source is :series(at, delay) and at == series and delay > 0)
}
