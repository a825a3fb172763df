import random

fn expect_moduli(rows: List<List<F64>>, expected: [F64], tolerance: F64 = 1e-12) {
  actual = Spectrum.of(rows)?.moduli else panic("it didn't converge")
  expect actual.size == expected.size
  for at, modulus in actual { expect modulus.is_near(expected[at], tolerance) }
}

// Returns a matrix whose eigenvalues are the roots of x^n + factors[0] x^(n-1) + ….
fn companion(factors: [F64]) -> List<List<F64>> {
  List.filled_by(factors.size, i => List.filled_by(factors.size, j => {
    if i == 0 { -factors[j] } else if i == j + 1 { 1.0 } else { 0.0 }
  }))
}

test "small and empty matrices" {
  expect_moduli([], [])
  expect_moduli([[-0.5]], [0.5])
  expect_moduli([[1.0, 2.0], [2.0, 1.0]], [3.0, 1.0])
  expect_moduli([[3.0, -4.0], [4.0, 3.0]], [5.0, 5.0])
  expect_moduli(List.filled(3, List.filled(3, 0.0)), [0.0, 0.0, 0.0])
  expect Spectrum.of([[F64.nan()]]) is none
}

test "it agrees with mpmath on a dense matrix" {
  rows: List<List<F64>> = [
    [1.0, 2.0, 0.0, -1.0, 3.0],
    [-2.0, 1.0, 4.0, 0.0, 1.0],
    [0.0, -3.0, 2.0, 5.0, -1.0],
    [4.0, 0.0, -1.0, -2.0, 2.0],
    [1.0, 1.0, -4.0, 3.0, 0.0],
  ]

  outer = F64(1.6106906192283139).hypot(3.9124771280984063)
  inner = F64(2.0361770485765606).hypot(1.2234733698119128)
  expect_moduli(rows, [outer, outer, 2.8509728586964935, inner, inner])
}

test "a cycle, on which the usual shifts stall, has all its eigenvalues on the unit circle" {
  size = each(1..14)
  expect_moduli(companion(List.filled(size - 1, 0.0) + [each(-1.0, 1.0)]), List.filled(size, 1.0))
}

// Rounding moves a root that's repeated n times by about its nth root.
test "repeated roots are found" {
  expect_moduli(companion([-3.0, 3.0, -1.0]), [1.0, 1.0, 1.0], tolerance: 1e-4)
  expect_moduli(companion([0.0, 2.0, 0.0, 1.0]), [1.0, 1.0, 1.0, 1.0], tolerance: 1e-7)
  expect_moduli(companion([0.0, 0.0, 0.0, 0.0]), [0.0, 0.0, 0.0, 0.0], tolerance: 1e-3)
}

test "eigenvalues that were hidden by rotations are recovered" (seed: u64, size_seed: u8) {
  var rng = random.new(seed)
  size = 2 + Int(size_seed) % 12
  var rows = List.filled(size, List.filled(size, 0.0)), expected = List<F64>()
  while expected.size < size {
    at = expected.size
    (real, imaginary) = (rng.normal(), rng.normal())
    rows[at][at] = real
    if at + 1 < size and rng.chance(0.5) {
      rows[at + 1][at + 1] = real
      rows[at][at + 1] = 2.0 * imaginary
      rows[at + 1][at] = -imaginary / 2.0
      expected.extend([real.hypot(imaginary); 2])
    } else {
      expected.push(real.abs())
    }
  }

  for i in 0..size {
    for j in 0..i {
      angle = rng.float() * math.tau
      (cos, sin) = (angle.cos(), angle.sin())
      for edit row in rows {
        (row[i], row[j]) = (cos * row[i] - sin * row[j], sin * row[i] + cos * row[j])
      }

      for k in 0..size {
        (a, b) = (rows[i][k], rows[j][k])
        rows[i][k] = cos * a - sin * b
        rows[j][k] = sin * a + cos * b
      }
    }
  }

  expect_moduli(rows, expected.sorted_by(modulus => -modulus))
}

test "it converges on matrices of -1, 0 and 1" (entries: [[u8; 5]; 5]) {
  expect Spectrum.of(entries.map(row => row.map(entry => F64((Int(entry) + 1) % 3 - 1))))
    is not none
}
