// Whether a fitted system settles down, and if it does, where.

part of autoregression

// A root of exactly 1 can come out a little under it by rounding. A system whose root really is
// this close to 1 would take hundreds of millions of periods to settle.
const largest_stable_modulus = 0.99999999

// Centering a series that's far from zero is exact. So its level only brings the rounding of the
// user's own values, which is taken to be this share of them.
const level_rounding = 1e-15

// `rounding` has room for very long data. This share of it is enough for one block of rows, and it
// grows with the square root of their number. On thousands of systems that were built to mislead,
// the real rounding was never a twentieth of that.
const block_share = 0.01

// Estimates how far rounding could have moved a root that's near 1. `subtracted` has the center of
// each column after the constant.
fn Regression.root_error(
  self,
  roots: Spectrum,
  subtracted: [F64],
  recent: [F64],
  dynamics: Dynamics,
) -> F64 {
  errors = @column_errors(subtracted)
  of_entries = @transition_error(errors[..@outcome(0) - 1], recent, dynamics)
  of_roots = @error_within_margin(roots, of_entries)

  // If only the margin leaves the system in doubt, another form of it may settle the matter.
  is_in_doubt = settles(roots, of_entries) and not settles(roots, of_roots)
  if is_in_doubt and @companion_settles(errors, dynamics) { of_entries } else { of_roots }
}

fn settles(roots: Spectrum, error: F64) -> Bool {
  roots.moduli.all(modulus => modulus + error < 1.0)
}

// Returns the error of a matrix's roots, given that of its entries.
//
// A root that stands alone moves about as far as the entries do. But n roots that nearly coincide
// move by about the nth root of that, and the ones that were found can all be inside the unit
// circle when a true one isn't. So this also asks what share of the matrix's margin rounding could
// use up, and allows that share of the way from the largest root to 1.
fn Regression.error_within_margin(self, roots: Spectrum, of_entries: F64) -> F64 {
  if roots.moduli.is_empty() or not settles(roots, of_entries) { return of_entries }

  blocks = F64(@rows.count.ceil_div(block_rows))
  used = of_entries * block_share * blocks.sqrt() / roots.margin()

  // The margin can be 0, and an error of 1 already leaves any root in doubt.
  max(of_entries, min((1.0 - roots.moduli[0]) * used, 1.0))
}

// Whether the textbook's companion matrix is stable beyond doubt, with each period's series
// measured in shocks. Its entries stay modest when a series closely follows a smooth input, which
// can make the transition's huge, and so leave it almost no margin, however small its roots are.
fn Regression.companion_settles(self, errors: [F64], dynamics: Dynamics) -> Bool {
  size = @lag * @series_count
  surprises = @residuals(@lag)

  // Each of these states has one shock's surprise at one delay, and nothing else.
  states = List.filled_by(size, at => {
    (back, shock) = (at / @series_count, at % @series_count)
    var predictors = List.filled(@predictor_count(@lag), 0.0)
    for series in 0..@series_count {
      predictors[@predictor(series, back + 1)] = surprises.entry(shock, series)
    }

    @triangle.coordinates(predictors)
  })

  companion = List.filled_by(size, at => {
    newest = surprises.coordinates(dynamics.loadings.map(loading => math.dot(loading, states[at])))
    newest + List.filled_by(size - @series_count, older => if older == at { 1.0 } else { 0.0 })
  })

  roots = Spectrum.of(companion) else return false
  of_entries = greatest(magnifications(@triangle, errors)) * (1.0 + greatest(states.map(length_of)))
  settles(roots, @error_within_margin(roots, of_entries))
}

// Estimates how far rounding could have moved the transition's entries. `errors` has the rounding
// of each predictor after the constant.
//
// The transition is made of the predictors in the triangle's coordinates, so it has their rounding,
// as magnified by series that are nearly alike or far from zero. Its entries are at most 1, but for
// what the latest state adds, which is large if the data ends with an outlier.
fn Regression.transition_error(self, errors: [F64], recent: [F64], dynamics: Dynamics) -> F64 {
  if @known_count > 1 { return @driven_transition_error(errors, dynamics) }
  greatest(magnifications(@triangle, errors)) * (1.0 + length_of(@state_after(recent)))
}

// Returns the rounding in each of the first few columns after the constant, given their centers.
fn Regression.column_errors(self, subtracted: [F64]) -> List<F64> {
  List.filled_by(subtracted.size, at => {
    level = subtracted[at].abs() * F64(@rows.count).sqrt()
    rounding * length_of(@triangle.columns[at + 1]) + level_rounding * level
  })
}

// Known terms that change can make the transition large in any period, and not just the last, as
// when an input foretells a series. So this adds up the three ways in which rounding moves a
// least-squares fit. `errors` has the rounding of each predictor after the constant.
fn Regression.driven_transition_error(self, errors: [F64], dynamics: Dynamics) -> F64 {
  if @lag == 0 { return 0.0 }
  first = @known_count

  // What's explained has rounding of its own, which is large if an input explains a wild value.
  outcomes = @triangle.columns[@outcome(0)..].map(column => rounding * length_of(column))
  of_outcomes = magnifications(@triangle, @shifted([0.0] + errors, outcomes)[1..])

  // The predictors' rounding is multiplied by their weights in each entry of the next state.
  of_weights = List.filled_by(dynamics.transition.size - first, at => {
    weights = @triangle.solve(dynamics.transition.map(row => row[first + at]))
    math.sum_of_pairs(weights[1..], errors, (weight, error) => weight.abs() * error)
  })

  // It also lets some of the residuals into the fit.
  residuals = greatest(dynamics.shocked.map(length_of)) * F64(@degrees_of_freedom()).sqrt()
  of_predictors = magnifications(@triangle, errors)
  greatest(of_outcomes[first - 1..])
    + greatest(of_weights)
    + greatest(of_predictors[first - 1..]) * residuals
}

fn greatest(sizes: [F64]) -> F64 {
  var found = 0.0
  for size in sizes { found = max(found, size) }
  found
}

fn length_of(values: [F64]) -> F64 { math.dot(values, values).sqrt() }

// Whether the effects of every shock die away. It's false if rounding leaves that in doubt.
pub fn Model.is_stable(self) -> Bool {
  // This is the limit in README.md. It's written out so that the claim doesn't move with the code.
  claim result
    == every modulus in @root_moduli { modulus <= 0.99999999 and modulus + @root_error < 1.0 }

  @root_moduli.all(modulus => modulus <= largest_stable_modulus and modulus + @root_error < 1.0)
}

// Where a stable system ends up. Only `Model.long_run` makes one.
pub type LongRun {
  pub readonly order: List<Text>,
  effects: List<List<F64>>,
  inputs: List<InputTotals>,

  // There are none if any known term changes.
  means: List<F64>?,
}
  claim if @means is some(means) { are_finite(means) }
  claim every of_shock in @effects { are_finite(of_shock) }

// Fails with :unstable unless the system settles down. The formulas would still give numbers for an
// unstable one, but the system never approaches them.
pub fn Model.long_run(self) -> LongRun fails Problem {
  claim (fails :unstable(_)) == not @is_stable()
  claim if fails :unstable(largest) {
    @root_moduli.has(largest) and every modulus in @root_moduli { modulus <= largest }
  }

  // Whatever `is_stable` says, a root on or outside the unit circle, or a NaN, gets no answer.
  claim if succeeds {
    every modulus in @root_moduli { modulus < 1.0 }
  }

  if not @is_stable() { fail :unstable(@root_moduli[0]) }

  count = @order.size
  lasting = @dynamics.lasting_loadings()
  effects = List.filled_by(count, shock => List.filled_by(count, series => {
    finite(@dynamics.total_response(shock, series, lasting) * @scales[series].unit)
  }))

  means = if @known.is_only_constant() { some(@settled_means(lasting)) } else { none }
  inputs = List.filled_by(@known.inputs.size, input => @input_totals(input, lasting))
  LongRun { order: @order, effects, inputs, means }
}

// Returns the total of a series' responses to a shock over all time, in scaled units.
fn Dynamics.total_response(self, shock: Int, series: Int, lasting: [List<F64>]) -> F64 {
  @impacts[shock][series] + math.dot(@shocked[shock][@known_count..], lasting[series])
}

// The constant acts like a shock that's repeated in every period.
fn Model.settled_means(self, lasting: [List<F64>]) -> List<F64> {
  constant = @regression.state_after(@recent)[0]
  List.filled_by(@order.size, series => {
    later = math.dot(@dynamics.transition[0][1..], lasting[series])
    finite(@scales[series].level(constant * (@dynamics.loadings[series][0] + later)))
  })
}

// Returns the total of a series' responses to a shock, over all time.
pub fn LongRun.effect(self, shock: Str, series: Str) -> F64 fails Problem {
  claim if succeeds { result.is_finite() }

  @effects[position(@order, shock)][position(@order, series)]
}

// Returns the level that a series' forecasts approach. With a trend, seasons or inputs there isn't
// one, and this fails with :no_single_level.
pub fn LongRun.mean(self, series: Str) -> F64 fails Problem {
  claim if succeeds { result.is_finite() }

  at = position(@order, series)
  means = @means else fail :no_single_level
  means[at]
}

// Returns loadings that give the total of a series' fitted values over all time, for a state
// without its known terms. With F for the feedback, 1 + F + F^2 + … is the inverse of 1 - F.
fn Dynamics.lasting_loadings(self) -> List<List<F64>> {
  feedback = @feedback()
  size = feedback.size
  columns = List.filled_by(size, column => List.filled_by(size, row => {
    (if row == column { 1.0 } else { 0.0 }) - feedback[row][column]
  }))

  triangle = Triangle.of(columns + @loadings.map(loading => copy loading[@known_count..]))
  List.filled_by(@loadings.size, series => triangle.regress(size + series, size))
}
