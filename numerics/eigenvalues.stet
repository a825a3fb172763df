// The sizes of a real matrix's eigenvalues, by Francis's double-shift QR iteration.

import math
import ./margin
import ./triangle { add_multiple }

// An eigenvalue usually splits off in two or three sweeps, and a repeated one in a few dozen.
const max_sweeps = 1000
const sweeps_between_nudges = 10

pub type Spectrum {
  // The moduli of a matrix's eigenvalues, largest first.
  pub readonly moduli: List<F64>,

  // The angle of one eigenvalue from each complex pair.
  angles: List<F64>,
  hessenberg: List<List<F64>>,
}

// Finds a square matrix's eigenvalues, or returns none if the iteration overflows or doesn't
// converge. The matrix isn't balanced first, so its rows should be of similar sizes.
pub fn Spectrum.of(take rows: List<List<F64>>) -> Spectrum? {
  require rows.all(row => row.size == rows.size)

  claim if result is some(spectrum) { spectrum.moduli.size == (old rows).size }
  claim if result is some(spectrum) {
    every size in spectrum.moduli { size.is_finite() and size <= spectrum.moduli[0] }
  }

  length = math.sum_of(rows, row => math.dot(row, row)).sqrt()
  if not length.is_finite() { return none }

  var matrix = Matrix { rows }, found = List<F64>(), angles = List<F64>()
  matrix.reduce_to_hessenberg()
  hessenberg = copy matrix.rows
  while found.size < matrix.rows.size {
    decreases matrix.rows.size - found.size

    end = matrix.rows.size - found.size
    start = try matrix.split_off_corner(end, negligible: F64.epsilon() * length)
    if start == end - 1 {
      found.push(matrix.rows[start][start].abs())
    } else {
      found.extend(matrix.corner_moduli(start))
      (middle, spread) = matrix.corner(start)
      if spread < 0.0 { angles.push((-spread).sqrt().atan2(middle)) }
    }
  }

  if not found.all(modulus => modulus.is_finite()) { return none }
  Spectrum { moduli: found.sorted_by(modulus => -modulus), angles, hessenberg }
}

// Estimates the least change to the matrix that would put an eigenvalue on the unit circle.
pub fn Spectrum.margin(self) -> F64 { margin.to_unit_circle(@hessenberg, @angles) }

type Matrix { rows: List<List<F64>> }

// Clears everything below the subdiagonal, keeping the eigenvalues.
fn Matrix.reduce_to_hessenberg(edit self) {
  for at in 1..@rows.size - 1 {
    @reflect(@rows[at..].map(row => row[at - 1]), at, start: 0, end: @rows.size)
  }
}

// Sweeps until the last one or two rows before `end` stand apart, and returns the first of them.
fn Matrix.split_off_corner(edit self, end: Int, negligible: F64) -> Int? {
  for count in 1..=max_sweeps {
    var start = end - 1
    while start > 0 and @rows[start][start - 1].abs() > negligible { start -= 1 }
    if start > 0 { @rows[start][start - 1] = 0.0 }
    if end - start <= 2 { return start }
    @sweep(start, end, is_nudged: count % sweeps_between_nudges == 0)
  }

  none
}

// One QR step on the block from `start` to `end`, shifted by the eigenvalues of its last corner.
// Those shifts make no progress on some matrices, such as a cyclic one, until they're nudged.
fn Matrix.sweep(edit self, start: Int, end: Int, is_nudged: Bool) {
  var (middle, spread) = @corner(end - 2)
  if is_nudged {
    nudge = @rows[end - 1][end - 2].abs() + @rows[end - 2][end - 3].abs()
    middle = @rows[end - 1][end - 1] + 0.75 * nudge
    spread = -0.4375 * nudge * nudge
  }

  // This is the first column of (block - middle)^2 - spread.
  offset = @rows[start][start] - middle
  below = @rows[start + 1][start]
  first_column = [
    offset * offset - spread + @rows[start][start + 1] * below,
    below * (offset + (@rows[start + 1][start + 1] - middle)),
    below * @rows[start + 2][start + 1],
  ]

  // The first reflection leaves a bulge under the subdiagonal, and the rest chase it off the end.
  @reflect(copy first_column[..], start, start, end)
  for at in start + 1..end - 1 {
    @reflect(@rows[at..min(at + 3, end)].map(row => row[at - 1]), at, start, end)
  }
}

// The eigenvalues of the 2-by-2 block at `at` are middle ± sqrt(spread). Returns those two.
fn Matrix.corner(self, at: Int) -> (F64, F64) {
  half_gap = (@rows[at][at] - @rows[at + 1][at + 1]) / 2.0
  (@rows[at][at] - half_gap, half_gap * half_gap + @rows[at][at + 1] * @rows[at + 1][at])
}

fn Matrix.corner_moduli(self, at: Int) -> [F64; 2] {
  (middle, spread) = @corner(at)
  root = spread.abs().sqrt()
  if spread < 0.0 {
    [middle.hypot(root); 2]
  } else {
    [(middle + root).abs(), (middle - root).abs()]
  }
}

// Applies the reflection that clears all but the first entry of `column` to both sides of the block
// from `start` to `end`. It mixes as many rows and columns as `column` has entries, from `at` on.
fn Matrix.reflect(edit self, take column: List<F64>, at: Int, start: Int, end: Int) {
  normal = reflection_normal(column) else return
  stop = at + normal.size
  left = max(start, at - 1)

  var mixed = List.filled(end - left, 0.0)
  for i, weight in normal { add_multiple(edit mixed, weight, @rows[at + i][left..end]) }
  for i, weight in normal { add_multiple(edit @rows[at + i][left..end], -weight, mixed) }
  if left < at {
    for i in at + 1..stop { @rows[i][left] = 0.0 }
  }

  for edit row in @rows[start..min(stop + 1, end)] {
    weight = math.dot(row[at..stop], normal)
    add_multiple(edit row[at..stop], -weight, normal)
  }
}

// Returns v such that I - v v' clears all but the first entry, or none if they're all 0.
fn reflection_normal(take column: List<F64>) -> List<F64>? {
  var largest = 0.0
  for value in column { largest = max(largest, value.abs()) }
  if largest == 0.0 { return none }

  for edit value in column { value /= largest }
  length = math.dot(column, column).sqrt().copysign(column[0])
  column[0] += length
  divisor = (length * column[0]).sqrt()
  for edit value in column { value /= divisor }
  column
}
