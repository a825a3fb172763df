// Least squares by Householder QR, keeping only R.

import math

// Below this, a sum of squares is close to underflowing, and a reflection that was built from it
// wouldn't preserve lengths. Callers pass numbers of about 1, beside which it's nothing.
const negligible_square = 1e-200

// An upper triangle whose columns have the same dot products as those of all the rows that it has
// absorbed. Entry i of a column is the part of it that column i explains and no earlier one does.
// Its last entry, on the diagonal, is the length of what's left, and is never negative.
pub type Triangle {
  pub readonly columns: List<List<F64>>,

  // Every row that it has absorbed, column by column, so that a claim can say what it was made
  // from.
  pub readonly absorbed: ProofOnly<List<List<F64>>>,
}
  claim @absorbed.size == @columns.size

pub fn Triangle.new(size: Size) -> Triangle {
  Triangle {
    columns: List.filled_by(size, at => List.filled(at + 1, 0.0)),
    absorbed: proof_only(range_list(0, size).map(_ => List<F64>())),
  }
}

pub fn Triangle.of(take columns: List<List<F64>>) -> Triangle {
  var triangle = Triangle(columns.size)
  triangle.absorb(columns)
  triangle
}

// Takes in more rows, which are given column by column.
pub simd fn Triangle.absorb(edit self, take block: List<List<F64>>) {
  require block.size == @columns.size

  claim @absorbed.size == block.size
  claim every at, column in @absorbed { identical(column, (old @absorbed)[at] + (old block)[at]) }

  @absorbed = proof_only(range_list(0, block.size).map(at => @absorbed[at] + block[at]))
  for at in 0..block.size {
    pivot = replace(edit block[at], [])
    square = math.dot(pivot, pivot)
    if square < negligible_square { continue }

    // The reflection is along (head, pivot), where nothing cancels. It would turn the diagonal
    // negative, so this row's signs are flipped as well.
    diagonal = @columns[at][at]
    length = (diagonal * diagonal + square).sqrt()
    head = diagonal + length
    @columns[at][at] = length
    for later in at + 1..block.size {
      edit column = block[later]
      top = @columns[later][at]
      weight = (head * top + math.dot(pivot, column)) / (length * head)
      @columns[later][at] = weight * head - top
      add_multiple(edit column, -weight, pivot)
    }
  }
}

// Returns the weights by which the first `target.size` columns add up to `target`. If one of those
// has 0 on the diagonal, they aren't finite.
pub fn Triangle.solve(self, target: [F64]) -> List<F64> {
  require target.size <= @columns.size

  var weights = copy target
  for at in reverse 0..weights.size {
    weight = weights[at] / @columns[at][at]
    weights[at] = weight
    add_multiple(edit weights[..at], -weight, @columns[at][..at])
  }

  weights
}

// Returns the row whose dot products with the first `row.size` columns are `row`. In these
// coordinates, the columns of the absorbed rows are at right angles, and each has length 1.
pub fn Triangle.coordinates(self, take row: List<F64>) -> List<F64> {
  require row.size <= @columns.size

  for at in 0..row.size {
    row[at] = (row[at] - math.dot(row[..at], @columns[at][..at])) / @columns[at][at]
  }

  row
}

pub fn Triangle.entry(self, row: Int, column: Int) -> F64 {
  if row <= column { @columns[column][row] } else { 0.0 }
}

// Returns the least-squares weights of the first `count` columns in a later one.
pub fn Triangle.regress(self, column: Int, count: Size) -> List<F64> {
  require count <= column

  @solve(@columns[column][..count])
}

// Returns the triangle of the columns from `first` on, once the first `count` columns have been
// regressed out of them.
pub fn Triangle.residuals(self, first: Int, count: Size) -> Triangle {
  require count <= first

  Triangle.of(@columns[first..].map(column => {
    var rest = copy column[count..]
    rest.grow_to(@columns.size - count, 0.0)
    rest
  }))
}

// Returns how much each target's sum of squared residuals on the first `count` columns would grow
// without the dropped ones.
//
// Removing a column leaves a row to spare. Rotations clear the kept columns out of those rows, and
// what's left in them is what only the dropped columns explain. That's a second fit, and as exact
// as the first. The inverse's rows would give the answer too, but they magnify rounding twice over.
pub fn Triangle.explained_only_by(self, dropped: [Int], count: Size, targets: [Int]) -> List<F64> {
  first = dropped.min() else count
  kept = List.filled_by(count - first, at => first + at).filter(column => not dropped.has(column))
  columns = kept + targets
  var spares = dropped.sorted().map(row => columns.map(column => @entry(row, column)))
  for at, row in kept {
    var own = columns[at..].map(column => @columns[column][row])
    for edit spare in spares { rotate(edit own, edit spare[at..]) }
  }

  List.filled_by(targets.size, at => math.sum_of(spares, spare => spare[kept.size + at].powi(2)))
}

// Mixes two rows so that `lower` starts with 0, and the columns keep their dot products.
simd fn rotate(edit upper: [F64], edit lower: [F64]) {
  require upper.size == lower.size

  if lower[0] == 0.0 { return }
  length = upper[0].hypot(lower[0])
  (cos, sin) = (upper[0] / length, lower[0] / length)
  for at in 0..upper.size {
    (upper[at], lower[at]) = (cos * upper[at] + sin * lower[at], cos * lower[at] - sin * upper[at])
  }
}

// Returns the columns of the inverse, each down to its diagonal.
pub fn Triangle.inverse(self) -> List<List<F64>> {
  List.filled_by(@columns.size, at => @solve(List.filled(at, 0.0) + [1.0]))
}

pub inline fn add_multiple(edit total: [F64], weight: F64, values: [F64]) {
  require total.size == values.size

  for at in 0..total.size { total[at] += weight * values[at] }
}
