// How a fitted system moves from one period to the next, in scaled units.
//
// A state is a row of predictors, in the coordinates of the regression's triangle. The textbook
// steps the predictors themselves, with the companion matrix. But series that are nearly alike get
// huge coefficients that cancel, and that matrix magnifies rounding by their square, which can make
// an unstable system look stable. In these coordinates it's the same system, with modest entries.
//
// A state's first entries stand for the known terms, and the transition never changes them.

part of autoregression

type State = List<F64>

type Dynamics {
  known_count: Size,

  // Row i is what one unit of a state's entry i becomes a period later.
  transition: List<State>,

  // A series' fitted value is the dot product of its loadings and the state.
  loadings: List<List<F64>>,

  // For each shock, its immediate effect on every series, and what it adds to the next state.
  impacts: List<List<F64>>,
  shocked: List<State>,
}
  claim runs_forward(@impacts)

fn Dynamics.of(regression: Regression) -> Dynamics {
  triangle = regression.triangle
  size = regression.predictor_count(regression.lag)
  loadings = triangle.columns[size..].map(column => copy column[..size])

  // A row of the triangle holds the predictors of a state that has a single 1 in it.
  transition = List.filled_by(size, row => {
    predictors = List.filled_by(size, column => triangle.entry(row, column))
    triangle.coordinates(regression.shifted(predictors, loadings.map(each => each[row])))
  })

  impacts = regression.impacts()
  shocked =
    impacts.map(impact => triangle.coordinates(regression.shifted(List.filled(size, 0.0), impact)))
  Dynamics { known_count: regression.known_count, transition, loadings, impacts, shocked }
}

// Returns the next period's predictors: `newest` comes in, and the oldest values drop out.
fn Regression.shifted(self, predictors: [F64], newest: [F64]) -> List<F64> {
  var next = predictors[..@known_count] + newest + predictors[@known_count..]
  next.truncate(predictors.size)
  next
}

// Whether the study has no trend, seasons or inputs. Then no known term ever changes, so the
// transition alone takes the system from one period to the next, and forecasts can reach a level.
//
// Such a study has its own formulas for forecasts and for the transition's rounding. The general
// ones would serve it too, but would move the last digits of answers that users already have.
// tests/last_digits.tests pins both kinds.
fn Regression.has_only_constant(self) -> Bool { @known_count == 1 }

// Returns the state that has these past values.
fn Regression.state_after(self, recent: [F64]) -> State {
  require @has_only_constant()

  @triangle.coordinates([1.0] + recent)
}

// Returns the transition without the known terms.
fn Dynamics.feedback(self) -> List<List<F64>> {
  @transition[@known_count..].map(row => copy row[@known_count..])
}

fn Dynamics.roots(self) -> Spectrum { Spectrum.of(@feedback()) else fail Problem.roots_not_found }

// Returns every series' fitted value in each period from `start` on, with no further shocks.
fn Dynamics.project(self, start: State, periods: Size) -> List<List<F64>> {
  var state = start, values = List<List<F64>>()
  for _ in 0..periods {
    values.push(@loadings.map(loading => math.dot(loading, state)))
    var next = List.filled(state.size, 0.0)
    for at, weight in state { add_multiple(edit next, weight, @transition[at]) }
    state = next
  }

  values
}

// Like `project`, but the known terms have a new row of values in each period. `recent` has the
// rest of the first period's predictors.
//
// Each state is made afresh from a whole row of predictors. It would be quicker to add what the
// known terms contribute to what the past does, but where a trend nearly explains a series, those
// two are huge, and their rounding doesn't cancel.
fn Model.drive(self, recent: [F64], known_rows: [List<F64>]) -> List<List<F64>> {
  claim result.size == known_rows.size
  claim every period, newest in result {
    identical(newest, @fitted(known_rows[period], past_after(recent, result[..period])))
  }

  var past = copy recent, values = List<List<F64>>()
  for period, known in known_rows {
    invariant values.size == period and identical(past, past_after(recent, values))

    newest = @fitted(known, past)
    past = newest + past
    past.truncate(recent.size)
    values.push(newest)
  }

  values
}

// Returns every series' fitted value for one row of predictors.
fn Model.fitted(self, known: [F64], past: [F64]) -> List<F64> {
  state = @regression.triangle.coordinates(known + past)
  @dynamics.loadings.map(loading => math.dot(loading, state))
}

// Returns what `recent` becomes once these periods' values have come in.
spec fn past_after(recent: [F64], values: [List<F64>]) -> [F64] {
  claim result.size == recent.size

  newest = values.last() else return recent
  (newest + past_after(recent, values[..values.size - 1]))[..recent.size]
}

// Returns how far each shock moves each series, by shock, then period, then series.
fn Dynamics.responses(self, periods: Size) -> List<List<List<F64>>> {
  claim result.size == @impacts.size
  claim if periods > 0 {
    every shock, path in result { path.size > 0 and identical(path[0], @impacts[shock]) }
  }

  List.filled_by(@impacts.size, shock => @response(shock, periods))
}

// Returns how far one shock moves each series, by period and then by series.
fn Dynamics.response(self, shock: Int, periods: Size) -> List<List<F64>> {
  if periods == 0 { [] } else { [@impacts[shock]] + @project(@shocked[shock], periods - 1) }
}
