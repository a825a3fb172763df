// How far a matrix is from the nearest one that has an eigenvalue on the unit circle.
//
// That's the least singular value of H - z, over all z on the circle. It's far less than the
// eigenvalues' own distance from the circle if several of them nearly coincide.

import math { pi }

data Complex { real: F64, imaginary: F64 = 0.0 }
Complex is vector

fn Complex.times(self, other: Complex) -> Complex {
  Complex {
    real: @real * other.real - @imaginary * other.imaginary,
    imaginary: @real * other.imaginary + @imaginary * other.real,
  }
}

fn Complex.over(self, other: Complex) -> Complex { self * other.conjugate() / other.square() }

fn Complex.conjugate(self) -> Complex { Complex { real: @real, imaginary: -@imaginary } }

// Returns the square of the modulus.
fn Complex.square(self) -> F64 { @real * @real + @imaginary * @imaginary }

fn on_circle(angle: F64) -> Complex { Complex { real: angle.cos(), imaginary: angle.sin() } }

// Estimates that distance for a Hessenberg matrix whose complex eigenvalues are at these angles.
// The singular value dips about where the circle passes an eigenvalue, so it's measured there.
pub fn to_unit_circle(rows: [List<F64>], angles: [F64]) -> F64 {
  require not rows.is_empty()

  start = List.filled_by(rows.size, at => on_circle(F64(at * at)))  // It has no pattern.
  var least = F64.infinity()
  for angle in [0.0, pi] + angles {
    least = min(least, least_singular_value(shifted_triangle(rows, on_circle(angle)), start))
  }

  least
}

// Rotates H - shift into a triangle that has the same singular values. Each row starts on the
// diagonal.
simd fn shifted_triangle(rows: [List<F64>], shift: Complex) -> List<List<Complex>> {
  var triangle = List<List<Complex>>(), upper = rows[0].map(real => Complex { real })
  upper[0] -= shift
  for at in 1..rows.size {
    var lower = rows[at][at..].map(real => Complex { real })
    lower[0] -= shift
    below = rows[at][at - 1]
    length = (upper[0].square() + below * below).sqrt()
    (cos, sin) = (upper[0] / length, below / length)
    upper[0] = Complex { real: length }
    rotate(edit upper[1..], edit lower, cos, sin)
    triangle.push(replace(edit upper, lower))
  }

  triangle.push(upper)
  triangle
}

inline fn rotate(edit upper: [Complex], edit lower: [Complex], cos: Complex, sin: F64) {
  require upper.size == lower.size

  for at in 0..upper.size {
    (upper[at], lower[at]) =
      (cos.conjugate() * upper[at] + sin * lower[at], cos * lower[at] - sin * upper[at])
  }
}

// Solving with the triangle or its transpose stretches a vector by up to 1 over the least singular
// value. Taking them in turn brings it toward the direction that's stretched most. So this estimate
// is never too low, and seldom much too high. It's 0 if the stretch overflows.
fn least_singular_value(triangle: [List<Complex>], start: [Complex]) -> F64 {
  var values = copy start, length = length_of(start)
  for is_transposed in [true, false, true, false] {
    for edit value in values { value *= 1.0 / length }
    if is_transposed {
      solve_transposed(triangle, edit values)
    } else {
      solve(triangle, edit values)
    }

    length = length_of(values)
    if not length.is_finite() { return 0.0 }
  }

  1.0 / length
}

fn length_of(values: [Complex]) -> F64 { math.sum_of(values, value => value.square()).sqrt() }

simd fn solve_transposed(triangle: [List<Complex>], edit values: [Complex]) {
  for at, row in triangle {
    weight = values[at] / row[0].conjugate()
    values[at] = weight
    subtract_conjugates(edit values[at + 1..], weight, row[1..])
  }
}

simd fn solve(triangle: [List<Complex>], edit values: [Complex]) {
  for at, row in reverse triangle {
    values[at] = (values[at] - dot(row[1..], values[at + 1..])) / row[0]
  }
}

inline fn subtract_conjugates(edit total: [Complex], weight: Complex, values: [Complex]) {
  require total.size == values.size

  for at in 0..total.size { total[at] -= weight * values[at].conjugate() }
}

inline fn dot(a: [Complex], b: [Complex]) -> Complex {
  Complex {
    real: math.sum_of_pairs(a, b, (x, y) => (x * y).real),
    imaginary: math.sum_of_pairs(a, b, (x, y) => (x * y).imaginary),
  }
}
