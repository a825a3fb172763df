// Estimates how far rounding could have moved a fit's numbers. These estimates decide whether a
// column is redundant, whether a shock moves a series at once, and whether a root could reach 1.

part of autoregression

// Rounding, in the user's data and in the factoring, is taken to be at most this share of a value.
const rounding = 1e-13

// Centering a series that's far from zero is exact. So its level only brings the rounding of the
// user's own values, which is taken to be this share of them.
const level_rounding = 1e-15

// `rounding` has room for very long data. This share of it is enough for one block of rows, and it
// grows with the square root of their number. On thousands of systems that were built to mislead,
// the real rounding was never a twentieth of that.
const block_share = 0.01

// Returns the rounding in each column.
fn Regression.column_errors(self) -> List<F64> {
  List.filled_by(@columns.size, at => {
    level = @columns[at].scale.center.abs() * F64(@rows.count).sqrt()
    rounding * length_of(@triangle.columns[at]) + level_rounding * level
  })
}

// Returns the rounding in a weighted sum of the first few columns. The constant is exact, so it's
// left out.
fn mixed_error(weights: [F64], errors: [F64]) -> F64 {
  math.sum_of_pairs(weights[1..], errors[1..weights.size], (weight, error) => weight.abs() * error)
}

// Returns how much rounding is magnified in each of the first few columns, given their magnitudes.
//
// A column of the inverse mixes the columns up to its own into one of length 1, and their rounding
// with them. That grows with a series' distance from zero, which is why the diagonal alone won't
// do.
fn magnifications(triangle: Triangle, magnitudes: [F64]) -> List<F64> {
  triangle.inverse()[..magnitudes.size].map(mix => mixed_error(mix, magnitudes))
}

// Returns the place of the first column that the ones before it explain so well that what's left
// could be rounding.
fn first_redundant(triangle: Triangle, centers: [F64], rows: Rows) -> Size? {
  magnifications(triangle, centers.map(center => center.abs() + 2.0))
    .find_where(magnified => not (magnified * rounding * F64(rows.count).sqrt() < 1.0))
}

// Estimates how far rounding could have moved a shock's immediate effect on a later series. An
// effect of 0 seldom comes out as 0, and dividing by what's left would give a size and a sign that
// come from rounding alone.
//
// The effect is the length of that series' surprise along the shock's direction. Rounding changes
// the surprise, and also turns the direction.
fn Model.impact_error(self, shock: Int, series: Int) -> F64 {
  triangle = @regression.triangle
  errors = @column_errors
  (own, moved) = (@regression.outcome(shock), @regression.outcome(series))
  of_surprise = errors[moved] + mixed_error(triangle.regress(moved, own), errors)
  of_direction = mixed_error(triangle.solve(List.filled(own, 0.0) + [1.0]), errors)
  (of_surprise + of_direction * length_of(triangle.columns[moved][own..]))
    / F64(@regression.degrees_of_freedom()).sqrt()
}

// Estimates how far rounding could have moved a root that's near 1. `errors` has the rounding in
// each column.
fn Regression.root_error(
  self,
  roots: Spectrum,
  errors: [F64],
  recent: [F64],
  dynamics: Dynamics,
) -> F64 {
  lone = @transition_error(errors[..@predictor_count(@lag)], recent, dynamics)

  // A root that stands alone moves about as far as the transition's entries do. That estimate is
  // enough if there are no roots, or if it already leaves the system in doubt.
  if roots.moduli.is_empty() or could_reach_one(roots, lone) { return lone }

  // Roots that nearly coincide move further, so it's usually this larger estimate that's given.
  clustered = @clustered_error(roots, lone)

  // The exception is when it raises a doubt that another form of the same system clears.
  if could_reach_one(roots, clustered) and @is_companion_stable(errors, dynamics) { return lone }
  clustered
}

fn could_reach_one(roots: Spectrum, error: F64) -> Bool {
  not roots.moduli.all(modulus => modulus + error < 1.0)
}

// Returns the error of a matrix's roots, given that of one that stands alone. The roots have to be
// inside the unit circle.
//
// n roots that nearly coincide move by about the nth root of the lone error, and the ones that were
// found can all be inside the circle when a true one isn't. So this asks what share of the matrix's
// margin rounding could use up, and allows that share of the way from the largest root to 1.
fn Regression.clustered_error(self, roots: Spectrum, lone: F64) -> F64 {
  blocks = F64(@rows.count.ceil_div(block_rows))
  used = lone * block_share * blocks.sqrt() / roots.margin()

  // The margin can be 0, and an error of 1 already leaves any root in doubt.
  max(lone, min((1.0 - roots.moduli[0]) * used, 1.0))
}

// Whether the textbook's companion matrix is stable beyond doubt, with each period's series
// measured in shocks. Its entries stay modest when a series closely follows a smooth input, which
// can make the transition's huge, and so leave it almost no margin, however small its roots are.
fn Regression.is_companion_stable(self, errors: [F64], dynamics: Dynamics) -> Bool {
  size = @lag * @series_count
  surprises = @residuals(@lag)

  // Each of these states has one shock's surprise at one delay, and nothing else.
  states = List.filled_by(size, at => {
    (back, shock) = (at / @series_count + 1, at % @series_count)
    @triangle.coordinates(@columns[..@predictor_count(@lag)].map(column => match column.source {
      :series(series, delay) if delay == back => surprises.entry(shock, series)
      else => 0.0
    }))
  })

  companion = List.filled_by(size, at => {
    newest = surprises.coordinates(dynamics.loadings.map(loading => math.dot(loading, states[at])))
    newest + List.filled_by(size - @series_count, older => if older == at { 1.0 } else { 0.0 })
  })

  roots = Spectrum.of(companion) else return false
  lone = greatest(magnifications(@triangle, errors)) * (1.0 + greatest(states.map(length_of)))
  not (could_reach_one(roots, lone) or could_reach_one(roots, @clustered_error(roots, lone)))
}

// Estimates how far rounding could have moved the transition's entries. `errors` has the rounding
// in each predictor.
fn Regression.transition_error(self, errors: [F64], recent: [F64], dynamics: Dynamics) -> F64 {
  // With only a constant, a simpler estimate is enough. The other would do for both kinds of study,
  // but it gives other numbers, and would move this kind's `root_error`.
  if @has_only_constant() {
    @constant_only_transition_error(errors, recent)
  } else {
    @driven_transition_error(errors, dynamics)
  }
}

// The transition is made of the predictors in the triangle's coordinates, so it has their rounding,
// as magnified by series that are nearly alike or far from zero. Its entries are at most 1, but for
// what the latest state adds, which is large if the data ends with an outlier.
fn Regression.constant_only_transition_error(self, errors: [F64], recent: [F64]) -> F64 {
  greatest(magnifications(@triangle, errors)) * (1.0 + length_of(@state_after(recent)))
}

// Known terms that change can make the transition large in any period, and not just the last, as
// when an input foretells a series. So this adds up the three ways in which rounding moves a
// least-squares fit.
fn Regression.driven_transition_error(self, errors: [F64], dynamics: Dynamics) -> F64 {
  if @lag == 0 { return 0.0 }
  first = @known_count

  // What's explained has rounding of its own, which is large if an input explains a wild value.
  outcomes = @triangle.columns[@outcome(0)..].map(column => rounding * length_of(column))
  of_outcomes = magnifications(@triangle, @shifted(errors, outcomes))

  // The predictors' rounding is multiplied by their weights in each entry of the next state.
  of_weights = List.filled_by(dynamics.transition.size - first, at => {
    mixed_error(@triangle.solve(dynamics.transition.map(row => row[first + at])), errors)
  })

  // It also lets some of the residuals into the fit.
  residuals = greatest(dynamics.shocked.map(length_of)) * F64(@degrees_of_freedom()).sqrt()
  of_predictors = magnifications(@triangle, errors)
  greatest(of_outcomes[first..])
    + greatest(of_weights)
    + greatest(of_predictors[first..]) * residuals
}

fn greatest(sizes: [F64]) -> F64 {
  var found = 0.0
  for size in sizes { found = max(found, size) }
  found
}

fn length_of(values: [F64]) -> F64 { math.dot(values, values).sqrt() }
