// How a fitted system moves from one period to the next, in scaled units.
//
// A state is a row of predictors, in the coordinates of the regression's triangle. The textbook
// steps the predictors themselves, with the companion matrix. But series that are nearly alike get
// huge coefficients that cancel, and that matrix magnifies rounding by their square, which can make
// an unstable system look stable. In these coordinates it's the same system, with modest entries.
//
// A state's first entry stands for the constant, and never changes.

part of autoregression

type State = List<F64>

type Dynamics {
  // Row i is what one unit of a state's entry i becomes a period later.
  transition: List<State>,

  // A series' fitted value is the dot product of its loadings and the state.
  loadings: List<List<F64>>,

  // For each shock, its immediate effect on every series, and what it adds to the next state.
  impacts: List<List<F64>>,
  shocked: List<State>,
}
  claim runs_forward(@impacts)

fn Dynamics.of(regression: Regression) -> Dynamics {
  triangle = regression.triangle
  size = regression.predictor_count(regression.lag)
  loadings = triangle.columns[size..].map(column => copy column[..size])

  // A row of the triangle holds the predictors of a state that has a single 1 in it.
  transition = List.filled_by(size, row => {
    predictors = List.filled_by(size, column => triangle.entry(row, column))
    triangle.coordinates(shifted(predictors, loadings.map(each => each[row])))
  })

  impacts = regression.impacts()
  shocked = impacts.map(impact => triangle.coordinates(shifted(List.filled(size, 0.0), impact)))
  Dynamics { transition, loadings, impacts, shocked }
}

// Returns the next period's predictors: `newest` comes in, and the oldest values drop out.
fn shifted(predictors: [F64], newest: [F64]) -> List<F64> {
  var next = predictors[..1] + newest + predictors[1..]
  next.truncate(predictors.size)
  next
}

// Returns the transition without the constant.
fn Dynamics.feedback(self) -> List<List<F64>> { @transition[1..].map(row => copy row[1..]) }

fn Dynamics.root_moduli(self) -> List<F64> {
  eigenvalues.moduli(@feedback()) else fail Problem.roots_not_found
}

// Returns every series' fitted value in each period from `start` on, with no further shocks.
fn Dynamics.project(self, start: State, periods: Size) -> List<List<F64>> {
  var state = start, values = List<List<F64>>()
  for _ in 0..periods {
    values.push(@loadings.map(loading => math.dot(loading, state)))
    var next = List.filled(state.size, 0.0)
    for at, weight in state { add_multiple(edit next, weight, @transition[at]) }
    state = next
  }

  values
}

// Returns how far each shock moves each series, by shock, then period, then series.
fn Dynamics.responses(self, periods: Size) -> List<List<List<F64>>> {
  claim result.size == @impacts.size
  claim if periods > 0 {
    every shock, path in result { path.size > 0 and identical(path[0], @impacts[shock]) }
  }

  List.filled_by(@impacts.size, shock => {
    if periods == 0 { [] } else { [@impacts[shock]] + @project(@shocked[shock], periods - 1) }
  })
}
