// Least squares in whole numbers of any size, so that nothing is rounded before the answer. It
// shares no code with the package, and unlike the plain version, it's good for any data.
import big { Integer }
import ./plain { Matrix }

type Wholes = List<List<Integer>>

// Returns the values of each period from `first` on, as they were `delay` periods before it.
pub fn delayed(values: [F64], first: Int, delay: Int) -> List<F64> {
  values[first - delay..values.size - delay]
}

// Multiplies all the columns by a power of two that leaves no fractions.
fn wholes(columns: Matrix) -> Wholes {
  lowest = columns.flat_map(column => column.map(value => value.frexp().1)).min() else 0
  columns.map(column => column.map(value => {
    (fraction, exponent) = value.frexp()
    digits = Integer.from_float(fraction.ldexp(53)) else panic("the data is finite")
    digits.shl(exponent - lowest)
  }))
}

fn dot(a: [Integer], b: [Integer]) -> Integer {
  var sum = Integer.from_int(0)
  for at, value in a { sum = sum.add(value.mul(b[at])) }
  sum
}

fn ratio(top: Integer, bottom: Integer) -> F64 {
  top.divide_to_float(bottom) else panic("the ratio is finite")
}

// Solves the normal equations of the first `count` columns, by Bareiss's elimination, whose
// divisions are exact. A later column then holds its weights, and on the diagonal its sum of
// squared residuals. All of them are multiplied by the number that's also returned.
fn eliminated(columns: Wholes, count: Size) -> (Wholes, Integer) {
  var rows = columns.map(a => columns.map(b => dot(a, b))), divisor = Integer.from_int(1)
  for at in 0..count {
    pivot = copy rows[at]
    for i, edit row in rows {
      if i == at { continue }
      for j in at + 1..row.size {
        crossed = row[j].mul(pivot[at]).sub(row[at].mul(pivot[j]))
        row[j] = crossed.div_rem_floor(divisor)?.quotient else panic("no predictor is redundant")
      }
    }

    divisor = pivot[at]
  }

  (rows, divisor)
}

// Returns the F statistic of fitting with and without the dropped predictors.
pub fn f_statistic(kept: Matrix, dropped: Matrix, outcome: [F64]) -> F64 {
  columns = wholes(kept + dropped + [copy outcome])
  last = columns.size - 1
  (short, short_divisor) = eliminated(columns, kept.size)
  (full, full_divisor) = eliminated(columns, last)
  left = full[last][last].mul(short_divisor)
  gain = short[last][last].mul(full_divisor).sub(left)
  ratio(gain, left) * F64(outcome.size - last) / F64(dropped.size)
}
