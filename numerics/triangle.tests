import random

fn random_columns(seed: u64, count: Size, rows: Size) -> List<List<F64>> {
  var rng = random.new(seed)
  List.filled_by(count, _ => List.filled_by(rows, _ => rng.normal()))
}

fn expect_same_products(triangle: Triangle, columns: [List<F64>]) {
  for i, shorter in triangle.columns {
    expect shorter[i] >= 0.0
    for j in i..columns.size {
      product = math.dot(shorter, triangle.columns[j][..=i])
      expect product.is_near(math.dot(columns[i], columns[j]), 1e-10)
    }
  }
}

test "dot products are kept, however the rows are split" (seed: u64, rows: u8, first_rows: u8) {
  columns = random_columns(seed, 5, rows)
  split = Int(min(first_rows, rows))
  var triangle = Triangle.of(columns.map(column => copy column[..split]))
  triangle.absorb(columns.map(column => copy column[split..]))
  expect_same_products(triangle, columns)
}

test "a column that's nearly too small to square doesn't spoil the others" {
  columns: List<List<F64>> = [[3e-162, 2e-162], [1.0, 2.0], [5.0, -1.0]]
  expect_same_products(Triangle.of(columns), columns)
}

test "it finds the best line through four points, and what's left over" {
  triangle = Triangle.of([[1.0, 1.0, 1.0, 1.0], [1.0, 2.0, 3.0, 4.0], [6.0, 5.0, 7.0, 10.0]])
  line = triangle.regress(2, count: 2)
  expect line[0].is_near(3.5, 1e-12) and line[1].is_near(1.4, 1e-12)
  expect triangle.residuals(2, count: 2).columns[0][0].is_near(F64(4.2).sqrt(), 1e-12)
  expect triangle.residuals(2, count: 1).columns[0][0].is_near(F64(14).sqrt(), 1e-12)
}

test "a triangle times its inverse is the identity" (seed: u64) {
  triangle = Triangle.of(random_columns(seed, 4, 20))
  for at, weights in triangle.inverse() {
    var total = List.filled(at + 1, 0.0)
    for i, weight in weights { add_multiple(edit total[..=i], weight, triangle.columns[i]) }
    for i, value in total {
      expect value.is_near(if i == at { 1.0 } else { 0.0 }, 1e-12)
    }
  }
}
