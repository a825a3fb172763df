import random
import ./eigenvalues { Spectrum }
import /tests/plain { Matrix }

fn margin_of(rows: Matrix) -> F64 { Spectrum.of(rows)?.margin() else panic("it didn't converge") }

// Returns a matrix that has `root` all along its diagonal, and `coupling` just above it.
fn jordan_block(size: Size, root: F64, coupling: F64) -> Matrix {
  plain.matrix(size, size, (i, j) => if j == i {
    root
  } else if j == i + 1 {
    coupling
  } else {
    0.0
  })
}

test "a rotation's margin is about its eigenvalues' distance from the circle" {
  (angle, modulus) = (F64(each(0..=6)) * pi / 6.0, each(0.1, 0.999999))
  (x, y) = (modulus * angle.cos(), modulus * angle.sin())
  expect 1.0 - 1e-9 <= margin_of([[x, -y], [y, x]]) / (1.0 - modulus) <= 1.2
}

test "an eigenvalue that's repeated n times leaves the nth power of its distance" {
  size = each(1..76)
  margin = margin_of(jordan_block(size, each(0.99, -0.99), coupling: 1.0))
  expect (margin / F64(0.01).powi(size)).is_near(1.0, 1e-3)
}

test "the margin is 0 on the circle, or if it's too small to square" {
  expect margin_of(jordan_block(each(1, 3), 1.0, each(0.0, 1.0))) == 0.0
  expect margin_of(jordan_block(each(40, 50, 200), 0.999, coupling: 10.0)) == 0.0
}

// Returns 1 over the length of all the entries of (rows - z)^-1, which is a little under the least
// singular value. A complex matrix is written as a real one of twice the size.
fn plain_margin(rows: Matrix, angle: F64) -> F64 {
  size = rows.size
  shifted = plain.matrix(2 * size, 2 * size, (i, j) => {
    along = if i % size == j % size { 1.0 } else { 0.0 }
    if i / size == j / size { return rows[i % size][j % size] - along * angle.cos() }
    along * angle.sin() * if i < j { 1.0 } else { -1.0 }
  })

  inverse =
    plain.solved(shifted, plain.matrix(2 * size, size, (i, j) => if i == j { 1.0 } else { 0.0 }))
  1.0 / math.sum_of(inverse, row => math.dot(row, row)).sqrt()
}

type Small = Int where 1 <= it <= 6
type Skew = Int where 1 <= it <= 10

test "the estimate is near the least that's found all around the circle" (
  seed: u64,
  size: Small,
  skew: Skew,
) {
  var rng = random.new(seed)
  drawn = plain.matrix(size, size, (i, j) => rng.normal() * F64(skew).powi(j - i))
  largest = Spectrum.of(drawn)?.moduli[0] else panic("it didn't converge")
  rows = drawn.map(row => row.map(entry => 0.9 * entry / largest))
  least = List.filled_by(61, step => plain_margin(rows, F64(step) * pi / 60.0)).min() else 0.0

  // A dip can lie a little to one side of an eigenvalue, and about one draw in a million is then
  // over by a factor of 4. The verdict on stability has room for 20.
  expect 0.9 * least <= margin_of(rows) <= 10.0 * least
}
