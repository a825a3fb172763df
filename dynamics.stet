// How a fitted system moves from one period to the next, in scaled units.
//
// A state is a row of predictors, in the coordinates of the regression's triangle. The textbook
// steps the predictors themselves, with the companion matrix. But series that are nearly alike get
// huge coefficients that cancel, and that matrix magnifies rounding by their square, which can make
// an unstable system look stable. In these coordinates it's the same system, with modest entries.
//
// A state's first entry stands for the constant, and never changes.

part of autoregression

type State = List<F64>

// Row i of `transition` is what one unit of a state's entry i becomes a period later.
type Dynamics { transition: List<State> }

fn Dynamics.of(regression: Regression) -> Dynamics {
  triangle = regression.triangle
  size = regression.predictor_count(regression.lag)

  // A row of the triangle is the predictors and fitted values of a state with a single 1 in it.
  transition = List.filled_by(size, row => {
    predictors = List.filled_by(size, column => triangle.entry(row, column))
    fitted =
      List.filled_by(regression.series_count, at => triangle.entry(row, regression.outcome(at)))
    triangle.coordinates(shifted(predictors, fitted))
  })

  Dynamics { transition }
}

// Returns the next period's predictors: `newest` comes in, and the oldest values drop out.
fn shifted(predictors: [F64], newest: [F64]) -> List<F64> {
  var next = predictors[..1] + newest + predictors[1..]
  next.truncate(predictors.size)
  next
}

// Returns the transition without the constant.
fn Dynamics.feedback(self) -> List<List<F64>> { @transition[1..].map(row => copy row[1..]) }

fn Dynamics.root_moduli(self) -> List<F64> {
  eigenvalues.moduli(@feedback()) else fail Problem.roots_not_found
}
