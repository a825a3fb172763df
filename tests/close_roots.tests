// Systems whose roots nearly coincide, so that rounding moves them much further than usual.
import autoregression { Input, Model }
import ./exact
import ./plain { Matrix }
import ./samples { dataset_of, expect_near, expect_rounded, growing, noise }

fn expect_withheld(model: Model) {
  expect not model.is_stable()
  expect model.long_run() fails :unstable(_)
  expect model.sized_shock("s0", 1.0).long_run() fails :unstable(_)
}

fn pair_ending(a: F64, b: F64) -> Model {
  dataset_of([
    [1.0, -2.0, 3.0, 0.0, 0.0, -3.0, 2.0, 2.0, a],
    [3.0, 6.0, 7.0, 4.0, 3.0, 3.0, 3.0, 6.0, b],
  ]).fit(1)
}

test "a pair with a root of 1.0000000153 has forecasts, and no long run" {
  model = pair_ending(92.51327063308727, -11.119127614460503)
  expect_withheld(model)
  expect_rounded(model.forecast(2).path("s0").map(each => each.mean), [174.575208, 266.473424])
}

test "four series with a root of 1.000123 have no long run" {
  columns: List<List<F64>> = [
    [-1.0, -4.0, -2.0, -3.0, 1.0, -1.0, -4.0, -2.0, 0.0, -1.0, -312.34859746364174],
    [-1.0, -3.0, -1.0, 3.0, 3.0, 6.0, 9.0, 9.0, 14.0, 13.0, 40.23014320236635],
    [-2.0, 0.0, -3.0, 2.0, 1.0, -1.0, 1.0, 2.0, 6.0, 5.0, 21.390587885950374],
    [3.0, 4.0, 1.0, 3.0, 7.0, 9.0, 11.0, 13.0, 15.0, 18.0, 91.2774038455993],
  ]

  expect_withheld(dataset_of(columns).fit(1))
}

test "a pair with a root of 1.0000000131 is refused as unstable, and not as an overflow" {
  columns: List<List<F64>> = [
    [3.0, 2.0, 7.0, 6.0, 8.0, 9.0, 8.0, 11.0, -41.7793202533396],
    [-3.0, 0.0, -1.0, -4.0, 0.0, 3.0, 5.0, 9.0, 33.49786067902829],
  ]

  expect_withheld(dataset_of(columns).fit(1))
}

test "a pair whose roots are both 0.99 keeps its long-run effects" {
  model = pair_ending(91.38707923757659, -10.802322940776039)
  expect_rounded(model.root_moduli, [0.99, 0.99])
  expect model.long_run().effect("s0", "s0").is_near(251107.39, 0.005)
}

type Several = Int where 2 <= it <= 6
type ShortLag = Int where 1 <= it <= 2

// Each of n roots is the nth root of 10^-digits from the unit circle.
type GapDigits = Int where 12 <= it <= 18

fn gap(count: Int, digits: Int) -> F64 { F64(10).pow(-F64(digits) / F64(count)) }

// Returns short random walks, whose last values are solved for to put one root for each series at
// `root`. With A for the companion matrix when those values are 0, and g for how they move its
// weights, `root` is repeated if their dot product with (root - A)^-n g is 1 for n = 1, and 0
// after.
fn gathered(seed: u64, count: Size, lag: Size, root: F64) -> Matrix {
  size = count * lag
  walks = List.filled_by(count, at => growing(seed +% u64(at), 2 * size + 4, 1.0))
  weights = [0.0, 1.0].map(last => plain.fit(walks.map(walk => walk + [last]), lag, lag).weights)
  shifted = plain.matrix(size, size, (i, j) => {
    entry = if j < count { weights[0][1 + i][j] } else if j == i + count { 1.0 } else { 0.0 }
    (if i == j { root } else { 0.0 }) - entry
  })

  var moved = plain.matrix(size, 1, (i, _) => weights[1][1 + i][0] - weights[0][1 + i][0])
  var conditions = Matrix()
  for _ in 0..count {
    moved = plain.solved(shifted, moved)
    conditions.push(moved[..count].map(row => row[0]))
  }

  last = plain.solved(conditions, plain.matrix(count, 1, (i, _) => if i == 0 { 1.0 } else { 0.0 }))
  List.filled_by(count, at => walks[at] + last[at])
}

test "however many series share a root, a long run needs the exact fit to be stable" (
  seed: u64,
  count: Several,
  lag: ShortLag,
  digits: GapDigits,
  is_negative: Bool,
) {
  root = (1.0 - gap(count, digits)) * if is_negative { -1.0 } else { 1.0 }
  columns = gathered(seed, count, lag, root)
  model = dataset_of(columns).fit(lag)
  if model.is_stable() {
    expect exact.growth_rate(columns, lag) < 1.0
  } else {
    expect_withheld(model)
  }
}

// Returns a series whose fit at this lag has these weights, but for rounding, and the input that it
// needs. Its only surprises are a 1 and a -1, which both follow zeros, so the past can't explain
// them. Between the two, the input takes the series back to zero.
fn following(weights: [F64]) -> (List<F64>, Input) {
  lag = weights.size
  var run = List.filled(lag + 1, 0.0) + [1.0]
  for _ in 0..lag + 2 {
    run.push(plain.total(lag, back => weights[back] * run[run.size - 1 - back]))
  }

  pulse = List.filled_by(2 * run.size, at => if at == run.size { 1.0 } else { 0.0 })
  (run + run.map(value => -value), Input { name: "reset", values: pulse, delay: lag - 1 })
}

// Returns the weights whose roots are `count` copies of a complex number and its conjugate. At an
// angle of 0 or pi, they're all the same.
fn weights_of(count: Size, modulus: F64, angle: F64) -> List<F64> {
  var factors: List<F64> = [1.0]
  for _ in 0..count {
    padded = [0.0, 0.0] + factors + [0.0, 0.0]
    factors = List.filled_by(factors.size + 2, at => {
      padded[at + 2] - 2.0 * modulus * angle.cos() * padded[at + 1] + modulus * modulus * padded[at]
    })
  }

  factors[1..].map(factor => -factor)
}

type Pairs = Int where 1 <= it <= 4
type Degrees = Int where 0 <= it <= 180

test "however many lags share a root, a long run needs the exact fit to be stable" (
  pairs: Pairs,
  degrees: Degrees,
  digits: GapDigits,
) {
  count = if degrees % 180 == 0 { 2 * pairs } else { pairs }
  weights = weights_of(pairs, 1.0 - gap(count, digits), F64(degrees).to_radians())
  (values, reset) = following(weights)
  model = dataset_of([values], inputs: [reset]).fit(weights.size)
  if model.is_stable() {
    pulses = List.filled_by(weights.size, delay => {
      List.filled(delay, 0.0) + reset.values[..values.size - delay]
    })

    expect exact.growth_rate([values], weights.size, pulses) < 1.0
  } else {
    expect_withheld(model)
  }
}

// These two are about how near to 1 README.md says that such roots may be.
test "series that share a root keep their long run, if it's clear of 1" (
  seed: u64,
  count: Several,
  lag: ShortLag,
  is_negative: Bool,
) {
  root = (1.0 - gap(count, digits: 7)) * if is_negative { -1.0 } else { 1.0 }
  columns = gathered(seed, count, lag, root)

  // At lag 2, half of the roots fall where they may.
  if exact.growth_rate(columns, lag) > (1.0 + root.abs()) / 2.0 { return }

  // Now and then it takes a huge last value to place the roots, and that needs more room.
  if columns.any(column => column.any(value => value.abs() > 1000.0)) { return }
  expect dataset_of(columns).fit(lag).long_run() succeeds
}

test "lags that share a root keep their long run, if it's clear of 1" (
  pairs: Pairs,
  degrees: Degrees,
) {
  weights = weights_of(pairs, 1.0 - gap(2 * pairs, digits: 7), F64(degrees).to_radians())
  (values, reset) = following(weights)
  model = dataset_of([values], inputs: [reset]).fit(weights.size)
  expect_near(
    model.sized_shock("s0", 1.0).long_run().effect("s0"),
    1.0 / (1.0 - weights.sum()),
    1e-3,
  )
}

// The input explains the series two periods back, and not one period back.
test "a series that closely follows a smooth input has a long run just when it's stable" {
  (height, factor) = (each(1e6, 1e8, 1e9, 1e10), each(0.3, 1.1))
  tide = List.filled_by(60, at => (F64(at) / 3.0).sin())
  level = List.filled_by(60, at => height * tide[at] + noise(1, 60)[at])
  columns = [level, growing(2, 60, factor)]
  inputs = [Input { name: "tide", values: tide }]
  model = dataset_of(columns, inputs: inputs).fit(2)
  expect model.is_stable() == (exact.growth_rate(columns, 2, [tide]) < 1.0)
}

// Every weight and root is exactly 0, and the roots are found to be as large as about 0.8.
test "a root that's repeated too often to find its size spoils no other answer" {
  values = List.filled_by(840, at => if at == 173 { 1.0 } else if at == 504 { -1.0 } else { 0.0 })
  model = dataset_of([values]).fit(168)
  expect model.is_stable()
  expect_rounded(
    [model.long_run().effect("s0", "s0"), model.long_run().mean("s0")],
    [0.063057, 0.0],
  )
  zeros = model.coefficients("s0", "s0")
    + model.responses(400).path("s0", "s0")[1..]
    + model.forecast(400).path("s0").map(each => each.mean)
    + [model.test_prediction(["s0"], "s0").statistic]
  expect zeros.all(value => value.abs() < 1e-14)
}
