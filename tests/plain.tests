// A slow, plain version, from the textbook formulas. It shares no code with the package. It works
// in the user's units and solves the normal equations, so it's only good for well-behaved data.
import math { pi }

pub type Matrix = List<List<F64>>

pub fn matrix(rows: Size, columns: Size, entry: fn(Int, Int) -> F64) -> Matrix {
  List.filled_by(rows, i => List.filled_by(columns, j => entry(i, j)))
}

pub fn total(count: Size, term: fn(Int) -> F64) -> F64 {
  var sum = 0.0
  for at in 0..count { sum += term(at) }
  sum
}

pub fn transposed(a: Matrix) -> Matrix { matrix(a[0].size, a.size, (i, j) => a[j][i]) }

pub fn product(a: Matrix, b: Matrix) -> Matrix {
  matrix(a.size, b[0].size, (i, j) => total(b.size, k => a[i][k] * b[k][j]))
}

// Returns x such that a x = b, by Gauss-Jordan elimination.
pub fn solved(a: Matrix, b: Matrix) -> Matrix {
  var rows = List.filled_by(a.size, i => a[i] + b[i])
  for i in 0..a.size {
    rows.swap(i, i + (rows[i..].find_max_by(row => row[i].abs()) else panic("no rows are left")))
    pivot = rows[i].map(value => value / rows[i][i])
    rows = matrix(a.size, pivot.size, (r, c) => rows[r][c] - rows[r][i] * pivot[c])
    rows[i] = pivot
  }

  rows.map(row => copy row[a.size..])
}

// `weights` has a column for each series, and a row for the constant, each past value and then each
// extra term. `squares` has the residuals' sums of products.
pub data Fit { lag: Size, rows: Size, weights: Matrix, squares: Matrix }

// Explains the periods from `first` on. Each of the `extras` has a value for every period.
pub fn fit(columns: Matrix, lag: Size, first: Size, extras: Matrix = []) -> Fit {
  fit_on(columns, columns, lag, first, extras)
}

// Uses only the past of `causes`.
pub fn fit_on(causes: Matrix, columns: Matrix, lag: Size, first: Size, extras: Matrix = []) -> Fit {
  count = columns.size
  rows = columns[0].size - first
  y = matrix(rows, count, (row, series) => columns[series][first + row])
  first_extra = 1 + causes.size * lag
  x = matrix(rows, first_extra + extras.size, (row, at) => {
    if at == 0 {
      1.0
    } else if at >= first_extra {
      extras[at - first_extra][first + row]
    } else {
      causes[(at - 1) % causes.size][first + row - 1 - (at - 1) / causes.size]
    }
  })

  weights = solved(product(transposed(x), x), product(transposed(x), y))
  fitted = product(x, weights)
  residuals = matrix(rows, count, (row, series) => y[row][series] - fitted[row][series])
  Fit { lag, rows, weights, squares: product(transposed(residuals), residuals) }
}

// Returns the weights at one delay, with a row for each effect and a column for each cause.
pub fn Fit.slopes(self, delay: Int) -> Matrix {
  count = @squares.size
  matrix(count, count, (effect, cause) => @weights[1 + (delay - 1) * count + cause][effect])
}

// Returns the weights of the extra terms in one series' equation.
pub fn Fit.extra_weights(self, series: Int) -> List<F64> {
  @weights[1 + @squares.size * @lag..].map(row => row[series])
}

// Expands along the first row.
pub fn determinant(a: Matrix) -> F64 {
  if a.is_empty() { return 1.0 }
  total(a.size, skipped => {
    minor = matrix(a.size - 1, a.size - 1, (i, j) => a[i + 1][if j < skipped { j } else { j + 1 }])
    F64(-1).powi(skipped) * a[0][skipped] * determinant(minor)
  })
}

// Returns an information criterion that charges `penalty` for each coefficient.
pub fn Fit.score(self, penalty: F64) -> F64 {
  count = @squares.size
  covariance = matrix(count, count, (i, j) => @squares[i][j] / F64(@rows))
  determinant(covariance).ln() + penalty * F64(count * @weights.size) / F64(@rows)
}

// Returns the largest root's modulus, as the rate at which powers of the companion matrix grow.
pub fn Fit.growth_rate(self) -> F64 {
  count = @squares.size
  size = count * @lag
  var log_rate = 0.0
  var power = matrix(size, size, (i, j) => {
    if i < count { @weights[1 + j][i] } else if i == j + count { 1.0 } else { 0.0 }
  })

  for squarings in 0..40 {
    norm = total(size, i => total(size, j => power[i][j].abs()))
    log_rate += norm.ln() / F64(2).powi(squarings)
    shrunk = matrix(size, size, (i, j) => power[i][j] / norm)
    power = product(shrunk, shrunk)
  }

  log_rate.exp()
}

pub fn Fit.covariance(self) -> Matrix {
  count = @squares.size
  matrix(count, count, (i, j) => @squares[i][j] / F64(@rows - @weights.size))
}

pub fn cholesky(a: Matrix) -> Matrix {
  var lower = matrix(a.size, a.size, (_, _) => 0.0)
  for i in 0..a.size {
    for j in 0..=i {
      rest = a[i][j] - total(j, k => lower[i][k] * lower[j][k])
      lower[i][j] = if i == j { rest.sqrt() } else { rest / lower[j][j] }
    }
  }

  lower
}

// Returns the moving-average matrices: the effect of a surprise of 1, each period after it.
pub fn Fit.multipliers(self, periods: Size) -> List<Matrix> {
  count = @squares.size
  var found: List<Matrix> = [matrix(count, count, (i, j) => if i == j { 1.0 } else { 0.0 })]
  for period in 1..periods {
    parts =
      List.filled_by(min(period, @lag), at => product(@slopes(at + 1), found[period - 1 - at]))
    found.push(matrix(count, count, (i, j) => total(parts.size, at => parts[at][i][j])))
  }

  found
}

// Each matrix has a row for each series and a column for each shock.
pub fn Fit.responses(self, periods: Size) -> List<Matrix> {
  @multipliers(periods).map(multiplier => product(multiplier, cholesky(@covariance())))
}

// Returns (I - A1 - A2 - …)^-1 times `push`.
pub fn Fit.settled(self, push: Matrix) -> Matrix {
  count = @squares.size
  gap = matrix(count, count, (i, j) => {
    (if i == j { 1.0 } else { 0.0 }) - total(@lag, at => @slopes(at + 1)[i][j])
  })

  solved(gap, push)
}

// Runs the equations forward, and returns the new values of each series. The `extras` have to go on
// for those periods.
pub fn Fit.forecast(self, columns: Matrix, periods: Size, extras: Matrix = []) -> Matrix {
  var longer = columns
  known = columns[0].size
  for now in known..known + periods {
    for i in 0..columns.size {
      var value = @weights[0][i]
      for at, weight in @extra_weights(i) { value += weight * extras[at][now] }
      for delay in 1..=@lag {
        value += total(columns.size, j => @slopes(delay)[i][j] * longer[j][now - delay])
      }

      longer[i].push(value)
    }
  }

  longer.map(column => copy column[known..])
}

pub fn Fit.error_covariance(self, ahead: Size) -> Matrix {
  parts = @multipliers(ahead).map(each => product(product(each, @covariance()), transposed(each)))
  matrix(@squares.size, @squares.size, (i, j) => total(ahead, at => parts[at][i][j]))
}

// Returns the probability that an F variable exceeds `statistic`, by integrating its density. With
// F = tan(angle)^2 * bottom / top, that's proportional to sin^(top - 1) cos^(bottom - 1).
pub fn f_tail(statistic: F64, top: Int, bottom: Int) -> F64 {
  start = (statistic * F64(top) / F64(bottom)).sqrt().atan()
  area_from(start, top, bottom) / area_from(0.0, top, bottom)
}

// This is Simpson's rule, up to a right angle.
fn area_from(start: F64, top: Int, bottom: Int) -> F64 {
  steps = 4000
  width = (pi / 2.0 - start) / F64(steps)
  width / 3.0 * total(steps + 1, at => {
    angle = start + width * F64(at)
    weight = if at == 0 or at == steps { 1.0 } else if at % 2 == 1 { 4.0 } else { 2.0 }
    weight * angle.sin().powi(top - 1) * angle.cos().powi(bottom - 1)
  })
}
