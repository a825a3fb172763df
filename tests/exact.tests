// Least squares in whole numbers of any size, so that nothing is rounded before the answer. It
// shares no code with the package, and unlike the plain version, it's good for any data.
import big { Integer }
import ./plain { Matrix }

type Wholes = List<List<Integer>>

// Returns the values of each period from `first` on, as they were `delay` periods before it.
pub fn delayed(values: [F64], first: Int, delay: Int) -> List<F64> {
  values[first - delay..values.size - delay]
}

// Multiplies all the columns by a power of two that leaves no fractions.
fn wholes(columns: Matrix) -> Wholes {
  lowest = columns.flat_map(column => column.map(value => value.frexp().1)).min() else 0
  columns.map(column => column.map(value => {
    (fraction, exponent) = value.frexp()
    digits = Integer.from_float(fraction.ldexp(53)) else panic("the data is finite")
    digits.shl(exponent - lowest)
  }))
}

fn dot(a: [Integer], b: [Integer]) -> Integer {
  var sum = Integer.from_int(0)
  for at, value in a { sum = sum.add(value.mul(b[at])) }
  sum
}

fn ratio(top: Integer, bottom: Integer) -> F64 {
  top.divide_to_float(bottom) else panic("the ratio is finite")
}

// Solves the normal equations of the first `count` columns, by Bareiss's elimination, whose
// divisions are exact. A later column then holds its weights, and on the diagonal its sum of
// squared residuals. All of them are multiplied by the number that's also returned.
fn eliminated(columns: Wholes, count: Size) -> (Wholes, Integer) {
  var rows = columns.map(a => columns.map(b => dot(a, b))), divisor = Integer.from_int(1)
  for at in 0..count {
    pivot = copy rows[at]
    for i, edit row in rows {
      if i == at { continue }
      for j in at + 1..row.size {
        crossed = row[j].mul(pivot[at]).sub(row[at].mul(pivot[j]))
        row[j] = crossed.div_rem_floor(divisor)?.quotient else panic("no predictor is redundant")
      }
    }

    divisor = pivot[at]
  }

  (rows, divisor)
}

// Returns the F statistic of fitting with and without the dropped predictors.
pub fn f_statistic(kept: Matrix, dropped: Matrix, outcome: [F64]) -> F64 {
  columns = wholes(kept + dropped + [copy outcome])
  last = columns.size - 1
  (short, short_divisor) = eliminated(columns, kept.size)
  (full, full_divisor) = eliminated(columns, last)
  left = full[last][last].mul(short_divisor)
  gain = short[last][last].mul(full_divisor).sub(left)
  ratio(gain, left) * F64(outcome.size - last) / F64(dropped.size)
}

// Rounding could cost a power of the companion matrix hundreds of bits, so it keeps this many.
const precision = 800

// Returns the largest root's modulus, to about 12 digits, as the rate at which powers of the
// companion matrix grow. Each of the `extras` has a value for every period.
pub fn growth_rate(columns: Matrix, lag: Size, extras: Matrix = []) -> F64 {
  (count, size) = (columns.size, columns.size * lag)
  past = List.filled_by(size, at => delayed(columns[at % count], lag, 1 + at / count))
  known = [List.filled(past[0].size, 1.0)] + extras.map(extra => delayed(extra, lag, 0))
  outcomes = columns.map(column => delayed(column, lag, 0))
  (rows, divisor) = eliminated(wholes(past + known + outcomes), size + known.size)
  var power = List.filled_by(size, i => List.filled_by(size, j => {
    if j >= count {
      return Integer.from_int(if j == i + count { 1 } else { 0 }).shl(precision)
    }

    weight = rows[i][size + known.size + j].shl(precision)
    weight.div_rem_floor(divisor)?.quotient else panic("no predictor is redundant")
  }))

  var doublings = 0.0
  for squarings in 0..50 {
    bits = power.flat_map(row => row.map(entry => entry.magnitude.bit_length())).max() else 0
    doublings += F64(bits - precision).ldexp(-squarings)
    shrunk = power.map(row => row.map(entry => entry.shl(precision).shr(bits)))
    across = List.filled_by(size, j => shrunk.map(row => row[j]))
    power = shrunk.map(row => across.map(column => dot(row, column).shr(precision)))
  }

  F64(2).pow(doublings)
}
